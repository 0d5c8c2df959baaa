// The words on the page: the state of the tide, a sign under each pool, and the probe's reading.
import shading { vec2 }
import widgets/tooltips { HoverCard }
import ./draw/framing
import ./life/crab { Species }
import ./life/survey { Report }
import ./life/weather { Weather }
import ./play

fn clock_and_tide(sky: Weather) -> Text {
  hour = sky.hour().to_int_clamped(0, 23)
  tide = match (sky.tide_phase() * 10).to_int_clamped(0, 9) {
    1..=3 => "The tide is going out"
    4 | 5 => "Low tide"
    6..=8 => "The tide is coming in"
    else => "High tide"
  }

  "{(hour + 11) % 12 + 1} {if hour < 12 { "am" } else { "pm" }} · {tide}"
}

fn score(driven_out: Int, last_tide: Int?) -> Text {
  so_far = "{driven_out.with_noun("crab", "crabs")} driven out"
  if last_tide is some(count) { return "{so_far} · {count} last tide" }
  if driven_out == 0 { "Can every crab keep its pool?" } else { so_far }
}

pub view Heading() {
  live phase = play.seashore.sky.tide_phase()

  <header class="heading">
    <h1>"Between Two Tides"</h1>
    <p class="tide">{clock_and_tide(play.seashore.sky)}</p>
    <svg viewBox="-4 -35 208 30" aria-hidden="true">
      <TideCurve/>
      <circle cx={F64(@phase) * 200.0} cy={-F64(weather.tide_at(@phase))} r="4"/>
    </svg>
    <p class="score">{score(play.seashore.driven_out.size, play.seashore.last_driven_out)}</p>
    <p class="species">
      for species in Species.all { <SpeciesCard species={species}/> }
    </p>
  </header>
}

view TideCurve() {
  points = List.filled_by(
    41,
    index => "{index * 5},{(-F64(weather.tide_at(F32(index) / 40))).to_fixed(1)}",
  )

  <polyline points={points.join(" ")}/>
}

view SpeciesCard(species: Species) {
  <HoverCard popup_label={species.title} delay={100ms}>
    view label() {
      <button class="plain"><i class="crab crab-{species.name}"></i>{species.title}</button>
    }
    <p>
      "It needs {species.least_salt} to {species.most_salt}‰ salt, at most {species.most_degrees}°C, "
      "and at least {species.least_oxygen}% oxygen."
    </p>
  </HoverCard>
}

pub view PoolSigns() {
  <ul class="signs" aria-label="Pools">
    for index, report in play.reports key index { <PoolSign report={report}/> }
  </ul>
}

view PoolSign(report: Report) {
  middle = F32(report.pool.from + report.pool.to) / 2
  place = framing.to_window(play.camera, vec2(middle, report.bottom - 1.4))
  over_pool = framing.to_window(play.camera, vec2(middle, report.surface + 1.4))

  <li
    class="{report.verdict.name}"
    style.left="{F64(place.x) * 100.0}%"
    style.--under="{F64(place.y) * 100.0}dvh"
    style.--over="{F64(over_pool.y) * 100.0}dvh"
  >
    <strong>"{report.heading()} · {report.crab_count.with_noun("crab", "crabs")}"</strong>
    <small>{report.who_can_stay()}</small>
  </li>
}

pub view Probe() {
  place = play.pointer else return
  cell = survey.water_at(play.seashore, framing.to_world(play.camera, place)) else return
  reading = survey.Reading(cell)

  <p
    class="probe {survey.trouble_in(cell).verdict.name}"
    style.--x="{F64(place.x) * 100.0}%"
    style.top="{F64(place.y) * 100.0}%"
  >
    "{reading.degrees}°C · {reading.salinity}‰ salt · {reading.oxygen}% oxygen"
  </p>
}
