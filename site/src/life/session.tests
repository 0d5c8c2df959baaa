import shading { vec2 }
import ./sample
import ./slab
import ./survey
import ./weather

fn pass(edit visit: Session, seconds: Int, keeps_going: Bool = false) {
  for _ in 0..seconds * 60 { visit.step(keeps_going) }
}

// Lets the tide go, and returns how many steps it takes the world to stop.
fn run_tide(edit visit: Session) -> Int {
  visit.let_tide_go()
  var steps = 0
  while not visit.is_waiting {
    visit.step(false)
    steps += 1
  }

  steps
}

test "it opens waiting, even with Keep going on, and no shower can be called" {
  var visit = Session()
  visit.call_shower()
  pass(edit visit, 300, keeps_going: each(false, true))
  expect visit.is_waiting and sample.are_alike(visit.seashore, World())
  expect weather.clock_at(visit.seashore.sky.steps) == "6 am"
  expect visit.seashore.coast.sea().to > 100
  expect visit.report is none and not visit.can_try_again()
}

test "three tides with waits between them end just as three that are kept going" {
  set_time_limit(5m)
  var waited = Session(), counts = List<Int?>(), forecasts = List<Text>()
  for _ in 0..3 {
    pass(edit waited, 10)
    forecasts.push(waited.seashore.sky.forecast())
    expect run_tide(edit waited) == 4800
    counts.push(waited.seashore.last_driven_out?.size)
  }

  expect counts == [some(3), some(0), some(3)]
  expect forecasts == ["Low tide at 12 pm", "Low tide at 1 am", "Low tide at 2 pm, with a shower"]
  expect lines_of(waited)
    == ["A · 10 am · 2 red crabs · too hot", "A · 2 pm · 1 purple crab · too fresh"]
  expect waited.list_of_tries() == "Tries: 3"

  var unbroken = Session()
  unbroken.let_tide_go()
  pass(edit unbroken, 240, keeps_going: true)
  expect not unbroken.is_waiting and sample.are_alike(unbroken.seashore, waited.seashore)
  expect unbroken.report is none
}

fn lines_of(visit: Session) -> List<Text> {
  report = visit.report else panic("a report should be showing")
  report.lines.map(line => line.words())
}

// A step with Keep going off.
fn tick(edit visit: Session) { visit.step(false) }

// Six cells under the shallow pool's floor.
fn deepen_shallow_pool(edit visit: Session) {
  at = vec2(88.5, slab.ground(visit.seashore.coast, 88.5) - 6)
  sample.hold(edit visit, tick, :chisel, at, 2s)
}

test "a boulder saves one of the first tide's three crabs, and a deeper pool saves them all" {
  set_time_limit(5m)
  var visit = Session()
  expect run_tide(edit visit) == 4800 and weather.clock_at(visit.seashore.sky.steps) == "7 pm"
  first_lines: List<Text> = [
    "A · 9 am · 2 red crabs · too hot",
    "A · 10 am · 1 green crab · too hot",
  ]
  expect lines_of(visit) == first_lines and visit.list_of_tries() == "Tries: 3"
  expect visit.report?.crab_count == 3 and visit.report?.pins == some([8_750_000])

  expect not visit.is_touched()
  visit.try_again()
  expect sample.are_alike(visit.seashore, World()) and lines_of(visit) == first_lines
  sample.drag_boulder(edit visit, tick, 73, vec2(88, 36))
  pass(edit visit, 2)
  _ = run_tide(edit visit)
  expect lines_of(visit) == ["A · 4 pm · 2 red crabs · too briny"]
  expect visit.list_of_tries() == "Tries: 3, 2"

  expect not visit.is_touched()
  visit.try_again()
  expect visit.seashore.boulders[1].at.x.round() == 88
  sample.drag_boulder(edit visit, tick, 88, vec2(73, 36))
  deepen_shallow_pool(edit visit)
  pass(edit visit, 3)
  expect (slab.to_cells(visit.seashore.coast.columns[88].level()) - 30).abs() < 0.5
  _ = run_tide(edit visit)
  expect lines_of(visit) == [] and visit.report?.pins.size == 0
  expect visit.list_of_tries() == "Tries: 3, 2, 0"
}

test "a tide that's let go before things have settled goes exactly alike the second time" {
  set_time_limit(5m)
  var visit = Session()
  deepen_shallow_pool(edit visit)
  if each(false, true) {
    sample.drag_boulder(edit visit, tick, 73, vec2(60, 36))
    _ = visit.press(:bucket, vec2(50, 60))
  }

  start = copy visit.seashore
  _ = run_tide(edit visit)
  first = copy visit.seashore
  visit.try_again()
  expect sample.are_alike(visit.seashore, start)

  // Nothing is left hanging in the air meanwhile.
  pass(edit visit, 60)
  expect visit.seashore.boulders[1].at.y < 28 and visit.seashore.crabs.all(one => one.at().y < 25)
  _ = run_tide(edit visit)
  expect sample.are_alike(visit.seashore, first)
  expect visit.tries.size == 2 and visit.tries.all(one => not one.is_helped)
}

fn fill_shallow_pool(edit visit: Session) {
  var grip = Grip.filling
  for x in 78..=98 {
    for _ in 0..60 { visit.work(edit grip, vec2(slab.middle_of(x), 24)) }
  }
}

test "filling in a pool during the tide is help, and undoing it brings the pool back" {
  set_time_limit(5m)
  var visit = Session()
  visit.let_tide_go()
  pass(edit visit, 15)
  fill_shallow_pool(edit visit)
  _ = run_tide(edit visit)
  expect lines_of(visit)[..2]
    == ["A · 9 am · 2 red crabs · pool gone", "A · 9 am · 1 green crab · pool gone"]
  expect visit.list_of_tries() == "Tries: 5 (helped)" and visit.is_touched()
  visit.undo_changes()
  expect visit.is_touched() and visit.seashore.sky.steps == 4800
  visit.try_again()
  visit.undo_changes()
  expect sample.are_alike(visit.seashore, World()) and not visit.is_touched()
}

test "with Keep going on, trying again goes back to the tide that's running, and waits" {
  set_time_limit(5m)
  var visit = Session()
  visit.let_tide_go()
  pass(edit visit, 100, keeps_going: true)
  visit.try_again()
  pass(edit visit, 1, keeps_going: true)
  expect visit.is_waiting and visit.report is none
  expect sample.are_alike(visit.seashore, sample.after(80))
  _ = run_tide(edit visit)
  expect lines_of(visit) == [] and visit.list_of_tries() == "Tries: 0"
}

test "the last five finished tries are listed, each helped or not by itself, until the next tide" {
  set_time_limit(5m)
  var visit = Session()
  for round in 0..6 {
    visit.try_again()
    visit.undo_changes()
    visit.let_tide_go()
    pass(edit visit, 79)
    if round == 1 { visit.call_shower() }
    if round == 3 { _ = visit.press(:weed, vec2(110, 34)) }
    if round == 4 { _ = visit.press(:chisel, vec2(50, 50)) }  // This touches nothing.
    _ = run_tide(edit visit)
  }

  expect visit.list_of_tries() == "Tries: 3 (helped), 3, 3 (helped), 3, 3"
  _ = visit.press(:weed, vec2(110, 34))
  expect visit.is_touched()
  _ = run_tide(edit visit)
  expect visit.list_of_tries() == "Tries: 0"
}

test "left alone, the fifth tide drives crabs out of two pools" {
  set_time_limit(5m)
  var visit = Session()
  for _ in 0..4 { _ = run_tide(edit visit) }
  expect visit.seashore.sky.forecast() == "Low tide at 3 pm"
  _ = run_tide(edit visit)
  expect lines_of(visit)
    == ["A · 1 pm · 2 purple crabs · too hot", "B · 6 pm · 3 red crabs · too briny"]
  expect visit.report?.crab_count == 5 and visit.list_of_tries() == "Tries: 5"
  expect visit.report?.pins == some([8_750_000, 5_300_000])
}

// ## Limits

test "a shore with no pools has no signs, and counts no crab" {
  set_time_limit(5m)
  var visit = Session()
  for x in 20..=100 by 2 { sample.hold(edit visit, tick, :mortar, vec2(F32(x), 10), 2s) }

  pass(edit visit, 10)
  visit.let_tide_go()
  pass(edit visit, 40)
  expect survey.signs(visit.seashore).is_empty()
  _ = run_tide(edit visit)
  expect visit.report?.crab_count == 0 and visit.list_of_tries() == "Tries: 0"
}

test "settling ends after ten seconds, and a hollow that's unfilled by then waits for the tide" {
  set_time_limit(5m)
  var visit = after_first_tide()
  sample.hold(edit visit, tick, :chisel, vec2(111, 17), 4s)
  pass(edit visit, 10)
  level = slab.to_cells(visit.seashore.coast.columns[111].level())
  expect (level - 22).abs() < 0.5
  pass(edit visit, 60)
  expect slab.to_cells(visit.seashore.coast.columns[111].level()) == level
  visit.let_tide_go()
  pass(edit visit, 2)
  expect slab.to_cells(visit.seashore.coast.columns[111].level()) > level + 1
}

test "Chip stops five cells up, and leaves the rock where the sea comes in" {
  var dug = Session(), spared = Session()
  sample.hold(edit dug, tick, :chisel, vec2(31.5, 4), 5s)
  expect (slab.to_cells(dug.seashore.coast.columns[31].floor) - 5).abs() < 0.02

  spared.let_tide_go()
  sample.hold(edit spared, tick, :chisel, vec2(2, 2.5), 2s)
  expect sample.floors(spared.seashore) == sample.floors(World()) and not spared.is_touched()
}

// ## Keeping what was built

fn after_first_tide() -> Session {
  var visit = Session()
  _ = run_tide(edit visit)
  visit
}

fn clock(visit: Session) -> Text { weather.clock_at(visit.seashore.sky.steps) }
fn weed_columns(visit: Session) -> List<Int> { visit.seashore.weeds.map(plant => plant.column) }

test "a hollow that's chipped under the pin is kept, and saves the crabs in the next try" {
  set_time_limit(5m)
  var visit = after_first_tide()
  deepen_shallow_pool(edit visit)
  before = copy visit
  visit.try_again()
  expect clock(visit) == "6 am" and sample.floors(visit.seashore) == sample.floors(before.seashore)
  expect visit.report == before.report and visit.list_of_tries() == "Tries: 3"
  pass(edit visit, each(0, 3, 60))
  _ = run_tide(edit visit)
  expect lines_of(visit) == [] and visit.list_of_tries() == "Tries: 3, 0"

  // The hollow is now part of the tide's start, so it's no longer a change to undo.
  second = copy visit.seashore
  visit.try_again()
  expect not visit.can_undo_changes()
  _ = run_tide(edit visit)
  expect sample.are_alike(visit.seashore, second) and visit.list_of_tries() == "Tries: 3, 0, 0"
}

test "a boulder does the same whether it's dragged before going back or after" {
  set_time_limit(5m)
  var before = after_first_tide(), after = copy before
  after.try_again()
  sample.drag_boulder(edit after, tick, 73, vec2(88, 36))
  pass(edit after, 2)
  sample.drag_boulder(edit before, tick, 73, vec2(88, 36))
  pass(edit before, 2)
  before.try_again()
  _ = run_tide(edit before)
  _ = run_tide(edit after)
  expect lines_of(before) == ["A · 4 pm · 2 red crabs · too briny"]
  expect before.list_of_tries() == "Tries: 3, 2"
  expect sample.are_alike(before.seashore, after.seashore)
}

test "undoing a kept hollow gives the first try again" {
  set_time_limit(5m)
  var visit = after_first_tide()
  first = copy visit
  deepen_shallow_pool(edit visit)
  visit.try_again()
  pass(edit visit, 3)
  expect visit.can_undo_changes() and not visit.can_try_again()
  visit.undo_changes()
  expect sample.are_alike(visit.seashore, World()) and not visit.can_undo_changes()
  _ = run_tide(edit visit)
  expect lines_of(visit) == lines_of(first) and visit.list_of_tries() == "Tries: 3, 3"
}

test "a pool that's filled in during a tide stays filled, which is no help to the next try" {
  set_time_limit(5m)
  var visit = Session()
  visit.let_tide_go()
  pass(edit visit, 15)
  fill_shallow_pool(edit visit)
  filled = sample.floors(visit.seashore)
  visit.try_again()
  expect clock(visit) == "6 am" and visit.report is none and sample.floors(visit.seashore) == filled

  pass(edit visit, each(1, 3, 60))
  expect visit.seashore.crabs[7..].map(one => one.at().x) == [83, 86, 88, 91, 93]
  for one in visit.seashore.crabs[7..] { expect (one.at().y - slab.rim(one.at().x)).abs() < 0.1 }

  _ = run_tide(edit visit)
  [line] = lines_of(visit) else panic("the report should have one line")
  expect line.ends_with("2 red crabs · too briny") and visit.list_of_tries() == "Tries: 2"
  expect visit.report?.pins.all(pin => 45 < slab.to_cells(pin) < 62) == true
}

test "weed that was pulled or planted stays so, until the changes are undone" {
  set_time_limit(5m)
  var visit = after_first_tide()
  for column in [54, 56, 58, 88] { _ = visit.press(:weed, vec2(slab.middle_of(column), 20)) }
  visit.try_again()
  expect clock(visit) == "6 am" and weed_columns(visit) == [3, 6, 10, 27, 88]
  visit.undo_changes()
  expect weed_columns(visit) == [3, 6, 10, 27, 54, 56, 58]
}

test "a boulder that's dragged in a tide that was kept going stays, and lands if it hasn't yet" {
  set_time_limit(5m)
  var visit = Session()
  visit.let_tide_go()
  pass(edit visit, 100, keeps_going: true)
  sample.drag_boulder(edit visit, tick, 73, vec2(88, 36))
  pass(edit visit, each(0, 2), keeps_going: true)
  boulders = copy visit.seashore.boulders
  visit.try_again()
  expect visit.seashore.boulders == boulders
  pass(edit visit, 2, keeps_going: true)
  expect visit.is_waiting and clock(visit) == "7 pm" and visit.report is none
  expect visit.seashore.boulders[1].at.x.round() == 88 and visit.seashore.boulders[1].at.y < 28
}

test "the bucket's work is undone only by leave, and what was built is kept even then" {
  var visit = Session()
  _ = visit.press(:bucket, vec2(10, 40))
  visit.let_tide_go()
  expect not visit.has_used_bucket
  _ = visit.press(:bucket, each(vec2(20, 50), visit.seashore.crabs[0].at()))
  _ = visit.press(:weed, vec2(88.5, 20))
  visit.try_again()
  expect not visit.is_waiting and visit.seashore.crabs.size != 13
  visit.try_again(may_undo: true)
  expect visit.seashore.crabs.size == 13 and weed_columns(visit).has(88)
}

// ## Any moves

type Move = press(Tool, u8, u8) | pause(u8) | let_go | shower | again | undo

test "after any moves, trying again keeps what was built, and undoing gives the last start exactly" (
  moves: [Move; 6],
  idle_steps: u8,
) {
  set_time_limit(5m)
  var visit = Session(), last_start: World? = none
  for move in moves {
    match move {
      :press(tool, x, y) => _ = visit.press(tool, vec2(F32(x % 112), F32(y % 40)))
      :pause(steps) => for _ in 0..steps % 32 { visit.step(false) }
      :let_go => if visit.is_waiting {
        visit.let_tide_go()
        last_start = visit.seashore
      }
      :shower => visit.call_shower()
      :again => visit.try_again(may_undo: true)
      :undo => visit.undo_changes()
    }
  }

  expect (visit.can_try_again() or visit.is_rewound) == (last_start is not none)
  start = last_start else return
  built = copy visit
  visit.try_again(may_undo: true)
  expect sample.floors(visit.seashore) == sample.floors(built.seashore)
  expect weed_columns(visit) == weed_columns(built)
  expect visit.seashore.boulders.map(rock => rock.at.x)
    == built.seashore.boulders.map(rock => rock.at.x)
  visit.undo_changes()
  for _ in 0..idle_steps % 32 { visit.step(false) }
  visit.let_tide_go()
  expect sample.are_alike(visit.seashore, start)
}
