import ./sample
import ./weather

pub fn pass(edit visit: Session, seconds: Int, keeps_going: Bool = false) {
  for _ in 0..seconds * 60 { visit.step(keeps_going) }
}

// Lets the tide go, and returns how many steps it takes the world to stop.
pub fn run_tide(edit visit: Session) -> Int {
  visit.let_tide_go()
  var steps = 0
  while not visit.is_waiting {
    visit.step(false)
    steps += 1
  }

  steps
}

test "it opens waiting, even with Keep going on, and no shower can be called" {
  var visit = Session()
  visit.call_shower()
  pass(edit visit, 300, keeps_going: each(false, true))
  expect visit.is_waiting and sample.are_alike(visit.seashore, World())
  expect weather.clock_at(visit.seashore.sky.steps) == "6 am"
  expect visit.seashore.coast.sea().to > 100
}

test "three tides with waits between them end just as three that are kept going" {
  set_time_limit(5m)
  var waited = Session(), counts = List<Int?>(), forecasts = List<Text>()
  for _ in 0..3 {
    pass(edit waited, 10)
    forecasts.push(waited.seashore.sky.forecast())
    expect run_tide(edit waited) == 4800
    counts.push(waited.seashore.last_driven_out?.size)
  }

  expect counts == [some(3), some(0), some(3)]
  expect forecasts == ["Low tide at 12 pm", "Low tide at 1 am", "Low tide at 2 pm, with a shower"]

  var unbroken = Session()
  unbroken.let_tide_go()
  pass(edit unbroken, 240, keeps_going: true)
  expect not unbroken.is_waiting and sample.are_alike(unbroken.seashore, waited.seashore)
}
