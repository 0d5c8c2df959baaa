// The heading: the clock, the tide, the count, and the names of the crabs.
import ./crab_cards
import ./life/crab { Species }
import ./life/weather { Weather }
import ./play

fn clock_and_tide(sky: Weather) -> Text {
  tide = match (sky.tide_phase() * 10).to_int_clamped(0, 9) {
    1..=3 => "The tide is going out"
    4 | 5 => "Low tide"
    6..=8 => "The tide is coming in"
    else => "High tide"
  }

  "{weather.clock_at(sky.steps)} · {tide}"
}

fn score(driven_out: Int, last_tide: Int?) -> Text {
  so_far = "{driven_out.with_noun("crab", "crabs")} driven out"
  if last_tide is some(count) { return "{so_far} · {count} last tide" }
  if driven_out == 0 { "Can every crab keep its pool?" } else { so_far }
}

pub view Heading() {
  live phase = play.visit.seashore.sky.tide_phase()

  <header class="heading">
    <h1>"Between Two Tides"</h1>
    <p class="tide">{clock_and_tide(play.visit.seashore.sky)}</p>
    <svg viewBox="-4 -35 208 30" aria-hidden="true">
      <TideCurve/>
      <circle cx={F64(@phase) * 200.0} cy={-F64(weather.tide_at(@phase))} r="4"/>
    </svg>
    <p class="score">
      {score(play.visit.seashore.driven_out.size, play.visit.seashore.last_driven_out?.size)}
    </p>
    <p class="species">
      for species in Species.all { <crab_cards.Name species={species}/> }
    </p>
  </header>
}

view TideCurve() {
  points = List.filled_by(
    41,
    index => "{index * 5},{(-F64(weather.tide_at(F32(index) / 40))).to_fixed(1)}",
  )

  <polyline points={points.join(" ")}/>
}
