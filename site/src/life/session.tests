import shading { vec2 }
import ./sample
import ./slab
import ./weather

fn pass(edit visit: Session, seconds: Int, keeps_going: Bool = false) {
  for _ in 0..seconds * 60 { visit.step(keeps_going) }
}

// Lets the tide go, and returns how many steps it takes the world to stop.
fn run_tide(edit visit: Session) -> Int {
  visit.let_tide_go()
  var steps = 0
  while not visit.is_waiting {
    visit.step(false)
    steps += 1
  }

  steps
}

test "it opens waiting, even with Keep going on, and no shower can be called" {
  var visit = Session()
  visit.call_shower()
  pass(edit visit, 300, keeps_going: each(false, true))
  expect visit.is_waiting and sample.are_alike(visit.seashore, World())
  expect weather.clock_at(visit.seashore.sky.steps) == "6 am"
  expect visit.seashore.coast.sea().to > 100
  expect visit.report is none and not visit.can_try_again()
}

test "three tides with waits between them end just as three that are kept going" {
  set_time_limit(5m)
  var waited = Session(), counts = List<Int?>(), forecasts = List<Text>()
  for _ in 0..3 {
    pass(edit waited, 10)
    forecasts.push(waited.seashore.sky.forecast())
    expect run_tide(edit waited) == 4800
    counts.push(waited.seashore.last_driven_out?.size)
  }

  expect counts == [some(3), some(0), some(3)]
  expect forecasts == ["Low tide at 12 pm", "Low tide at 1 am", "Low tide at 2 pm, with a shower"]
  expect lines_of(waited)
    == ["A · 10 am · 2 red crabs · too hot", "A · 2 pm · 1 purple crab · too fresh"]
  expect waited.list_of_tries() == "Tries: 3"

  var unbroken = Session()
  unbroken.let_tide_go()
  pass(edit unbroken, 240, keeps_going: true)
  expect not unbroken.is_waiting and sample.are_alike(unbroken.seashore, waited.seashore)
  expect unbroken.report is none
}

fn lines_of(visit: Session) -> List<Text> {
  report = visit.report else panic("a report should be showing")
  report.lines.map(line => line.words())
}

fn hold(edit visit: Session, tool: Tool, from: Vec2, to: Vec2, steps: Int) {
  grip = visit.press(tool, from)
  for _ in 0..steps {
    visit.step(false)
    visit.work(grip, to)
  }
}

fn drag_boulder(edit visit: Session, from: F32, to: F32) {
  hold(edit visit, :boulders, vec2(from, 26), vec2(to, 36), 60)
}

// Six cells under the shallow pool's floor.
fn deepen_shallow_pool(edit visit: Session) {
  at = vec2(88.5, slab.ground(visit.seashore.coast, 88.5) - 6)
  hold(edit visit, :chisel, at, at, 120)
}

test "a boulder saves one of the first tide's three crabs, and a deeper pool saves them all" {
  set_time_limit(5m)
  var visit = Session()
  expect run_tide(edit visit) == 4800 and weather.clock_at(visit.seashore.sky.steps) == "7 pm"
  first_lines: List<Text> = [
    "A · 9 am · 2 red crabs · too hot",
    "A · 10 am · 1 green crab · too hot",
  ]
  expect lines_of(visit) == first_lines and visit.list_of_tries() == "Tries: 3"
  expect visit.report?.crab_count == 3 and visit.report?.pins == some([8_750_000])

  expect not visit.is_touched()
  visit.try_again()
  expect sample.are_alike(visit.seashore, World()) and lines_of(visit) == first_lines
  drag_boulder(edit visit, 73, 88)
  pass(edit visit, 2)
  _ = run_tide(edit visit)
  expect lines_of(visit) == ["A · 4 pm · 2 red crabs · too briny"]
  expect visit.list_of_tries() == "Tries: 3, 2"

  expect not visit.is_touched()
  visit.try_again()
  expect visit.seashore.boulders[1].at.x.round() == 88
  drag_boulder(edit visit, 88, 73)
  deepen_shallow_pool(edit visit)
  pass(edit visit, 3)
  expect (slab.to_cells(visit.seashore.coast.columns[88].level()) - 30).abs() < 0.5
  _ = run_tide(edit visit)
  expect lines_of(visit) == [] and visit.report?.pins.size == 0
  expect visit.list_of_tries() == "Tries: 3, 2, 0"
}

test "a tide that's let go before things have settled goes exactly alike the second time" {
  set_time_limit(5m)
  var visit = Session()
  deepen_shallow_pool(edit visit)
  if each(false, true) {
    drag_boulder(edit visit, 73, 60)
    _ = visit.press(:bucket, vec2(50, 60))
  }

  start = copy visit.seashore
  _ = run_tide(edit visit)
  first = copy visit.seashore
  visit.try_again()
  expect sample.are_alike(visit.seashore, start)

  // Nothing is left hanging in the air meanwhile.
  pass(edit visit, 60)
  expect visit.seashore.boulders[1].at.y < 28 and visit.seashore.crabs.all(one => one.at().y < 25)
  _ = run_tide(edit visit)
  expect sample.are_alike(visit.seashore, first)
  expect visit.tries.size == 2 and visit.tries.all(one => not one.is_helped)
}

test "filling in a pool during the tide is help, and trying again brings the pool back" {
  set_time_limit(5m)
  var visit = Session()
  visit.let_tide_go()
  pass(edit visit, 15)
  for x in 78..=98 {
    for _ in 0..60 { visit.work(:filling, vec2(slab.middle_of(x), 24)) }
  }

  _ = run_tide(edit visit)
  expect lines_of(visit)[..2]
    == ["A · 9 am · 2 red crabs · pool gone", "A · 9 am · 1 green crab · pool gone"]
  expect visit.list_of_tries() == "Tries: 5 (helped)" and visit.is_touched()
  visit.try_again()
  expect visit.is_touched() and visit.seashore.sky.steps == 4800
  visit.try_again(may_undo: true)
  expect sample.are_alike(visit.seashore, World()) and not visit.is_touched()
}

test "with Keep going on, trying again goes back to the tide that's running, and waits" {
  set_time_limit(5m)
  var visit = Session()
  visit.let_tide_go()
  pass(edit visit, 100, keeps_going: true)
  visit.try_again()
  pass(edit visit, 1, keeps_going: true)
  expect visit.is_waiting and visit.report is none
  expect sample.are_alike(visit.seashore, sample.after(80))
  _ = run_tide(edit visit)
  expect lines_of(visit) == [] and visit.list_of_tries() == "Tries: 0"
}

test "the last five finished tries are listed, each helped or not by itself, until the next tide" {
  set_time_limit(5m)
  var visit = Session()
  for round in 0..6 {
    visit.try_again(may_undo: true)
    visit.let_tide_go()
    pass(edit visit, 79)
    if round == 1 { visit.call_shower() }
    if round == 3 { _ = visit.press(:weed, vec2(110, 34)) }
    if round == 4 { _ = visit.press(:chisel, vec2(50, 50)) }  // This touches nothing.
    _ = run_tide(edit visit)
  }

  expect visit.list_of_tries() == "Tries: 3 (helped), 3, 3 (helped), 3, 3"
  _ = visit.press(:weed, vec2(110, 34))
  expect visit.is_touched()
  _ = run_tide(edit visit)
  expect visit.list_of_tries() == "Tries: 0"
}

type Move = press(Tool, u8, u8) | pause(u8) | let_go | shower | again | undo

test "whatever led up to a try, the next starts exactly as it did if nothing is touched" (
  moves: [Move; 6],
  idle_steps: u8,
) {
  set_time_limit(5m)
  var visit = Session(), last_start: World? = none
  for move in moves {
    match move {
      :press(tool, x, y) => _ = visit.press(tool, vec2(F32(x % 112), F32(y % 40)))
      :pause(steps) => for _ in 0..steps % 32 { visit.step(false) }
      :let_go => if visit.is_waiting {
        visit.let_tide_go()
        last_start = visit.seashore
      }
      :shower => visit.call_shower()
      :again => visit.try_again(may_undo: true)
      :undo => visit.undo_changes()
    }
  }

  expect (visit.can_try_again() or visit.is_rewound) == (last_start is not none)
  start = last_start else return
  visit.try_again(may_undo: true)
  visit.undo_changes()
  for _ in 0..idle_steps % 32 { visit.step(false) }
  visit.let_tide_go()
  expect sample.are_alike(visit.seashore, start)
}
