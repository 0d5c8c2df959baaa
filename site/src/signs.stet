// The words on the page: the state of the tide, a sign under each pool, and the probe's reading.
import page
import shading { Camera2d, Vec2, vec2 }
import widgets/floating
import widgets/tooltips { HoverCard }
import ./draw/framing
import ./draw/layout { Area, Place, Request, Room }
import ./life/crab { Species }
import ./life/slab
import ./life/survey { Sign }
import ./life/weather { Weather }
import ./play

fn clock_and_tide(sky: Weather) -> Text {
  tide = match (sky.tide_phase() * 10).to_int_clamped(0, 9) {
    1..=3 => "The tide is going out"
    4 | 5 => "Low tide"
    6..=8 => "The tide is coming in"
    else => "High tide"
  }

  "{weather.clock_at(sky.steps)} · {tide}"
}

fn score(driven_out: Int, last_tide: Int?) -> Text {
  so_far = "{driven_out.with_noun("crab", "crabs")} driven out"
  if last_tide is some(count) { return "{so_far} · {count} last tide" }
  if driven_out == 0 { "Can every crab keep its pool?" } else { so_far }
}

pub view Heading() {
  live phase = play.visit.seashore.sky.tide_phase()

  <header class="heading">
    <h1>"Between Two Tides"</h1>
    <p class="tide">{clock_and_tide(play.visit.seashore.sky)}</p>
    <svg viewBox="-4 -35 208 30" aria-hidden="true">
      <TideCurve/>
      <circle cx={F64(@phase) * 200.0} cy={-F64(weather.tide_at(@phase))} r="4"/>
    </svg>
    <p class="score">
      {score(play.visit.seashore.driven_out.size, play.visit.seashore.last_driven_out?.size)}
    </p>
    <p class="species">
      for species in Species.all { <SpeciesCard species={species}/> }
    </p>
  </header>
}

view TideCurve() {
  points = List.filled_by(
    41,
    index => "{index * 5},{(-F64(weather.tide_at(F32(index) / 40))).to_fixed(1)}",
  )

  <polyline points={points.join(" ")}/>
}

// A finger can't point without pressing, so a tap on a name holds its card open.
var tapped: Species? = none

task close_tapped_card {
  run while @tapped is some(species)

  await Window.wait_for_press_outside("#name-{species.name}")
  @tapped = none
}

view SpeciesCard(species: Species) {
  <HoverCard popup_label={species.title} delay={100ms}>
    view label() {
      <button
        id="name-{species.name}"
        class="plain"
        on.click={
          if event.touch {
            @tapped = if @tapped == species { none } else { species }
          }
        }
        on.pointerenter={if not event.touch { @tapped = none }}
      >
        <i class="crab crab-{species.name}"></i>{species.title}
      </button>
    }
    <Needs species={species}/>
  </HoverCard>
  if @tapped == species {
    <floating.Panel id="tapped-card" anchor={:element("#name-{species.name}")}>
      <div role="dialog" aria-label={species.title}><Needs species={species}/></div>
    </floating.Panel>
  }
}

view Needs(species: Species) {
  <p>
    "It needs {species.least_salt} to {species.most_salt}‰ salt, at most {species.most_degrees}°C, "
    "and at least {species.least_oxygen}% oxygen."
  </p>
}

// What the signs have to fit into, and the size of each, as the browser has laid them out.
data Measures { room: Room, window_height: F32, sizes: List<(Int, Int)> }

fn area_of(selector: Str) -> Area? {
  rect = try page.rect(selector)
  (left, top) = (rect.x.to_int_clamped(), rect.y.to_int_clamped())
  Area {
    left,
    top,
    right: left + rect.width.ceil().to_int_clamped(),
    bottom: top + rect.height.ceil().to_int_clamped(),
  }
}

fn measure(count: Int) -> Measures? {
  (window, list) = (try area_of("main"), try area_of(".signs"))
  var sizes = List<(Int, Int)>()
  for number in 1..=count {
    sign = try area_of(".signs li:nth-child({number})")
    sizes.push((sign.right - sign.left, sign.bottom - sign.top))
  }

  var controls = [".heading", ".time", ".turn", ".report"].filter_map(part => area_of(part))
  for number in 1..=(play.visit.report?.pins.size else 0) {
    controls.push(try area_of(".pin:nth-child({number}) b"))
  }

  Measures {
    room: Room { width: list.right, height: list.bottom - 1, controls },
    window_height: F32(window.bottom),
    sizes,
  }
}

fn places_of(signs: [Sign], measures: Measures?, camera: Camera2d) -> List<Place?> {
  known = measures else return []
  if known.sizes.size != signs.size { return [] }
  window = vec2(F32(known.room.width), known.window_height)
  known.room.arrange(
    List.filled_by(
      signs.size,
      index => request_for(signs[index], known.sizes[index], camera, window),
    )
  )
}

fn pixel_of(x: F32, y: F32, camera: Camera2d, window: Vec2) -> (Int, Int) {
  pixel = framing.to_window(camera, vec2(x, y)) * window
  (pixel.x.to_int_clamped(), pixel.y.to_int_clamped())
}

fn request_for(sign: Sign, size: (Int, Int), camera: Camera2d, window: Vec2) -> Request {
  (from, to) = (F32(sign.pool.from), F32(sign.pool.to))
  (left, top) = pixel_of(from, sign.surface, camera, window)
  (right, bottom) = pixel_of(to, sign.floors.min() else sign.surface, camera, window)

  // The stem stands in the middle of as much of the pool as shows, if that's enough to point at.
  (first, last) = (max(from, camera.top_left.x), min(to, camera.top_left.x + camera.size.x))
  middle = if last - first >= 3 { (first + last) / 2 } else { (from + to) / 2 }
  (x, floor) =
    pixel_of(middle, sign.floors[slab.column_at(middle) - sign.pool.from], camera, window)
  Request { width: size.0, height: size.1, pool: Area { left, top, right, bottom }, x, floor }
}

pub view PoolSigns() {
  var measures: Measures? = none
  live places = places_of(play.signs, @measures, play.camera)

  // This is done before the browser paints, so a sign never shows in a place that it has outgrown.
  // They're only arranged again when something has changed.
  task keep_measuring {
    restart on play.signs

    loop {
      await next_draw()
      latest = measure(play.signs.size)
      if latest != @measures { @measures = latest }
      _ = await Window.next_frame()
    }
  }

  <ul class="signs" aria-label="Pools">
    for index, sign in play.signs key index {
      <PoolSign sign={sign} place={@places.get(index) else none}/>
    }
  </ul>
}

// One that has no place is hidden, but is still there to be measured.
view PoolSign(sign: Sign, place: Place?) {
  <li
    class="{sign.verdict.name}"
    class.unplaced={place is none}
    style.left="{place?.sign.left else 0}px"
    style.top="{place?.sign.top else 0}px"
  >
    <strong>"{sign.heading()} · {sign.crab_count.with_noun("crab", "crabs")}"</strong>
    <small>{sign.who_can_stay()}</small>
    if place is some(found) {
      <i
        class="stem"
        style.left="{found.stem.left}px"
        style.top="{found.stem.top}px"
        style.height="{found.stem.bottom - found.stem.top}px"
      ></i>
    }
  </li>
}

pub view Probe() {
  place = play.pointer else return
  cell = survey.water_at(play.visit.seashore, framing.to_world(play.camera, place)) else return
  reading = survey.Reading(cell)

  <p
    class="probe {survey.trouble_in(cell).verdict.name}"
    style.--x="{F64(place.x) * 100.0}%"
    style.top="{F64(place.y) * 100.0}%"
  >
    "{reading.degrees}°C · {reading.salinity}‰ salt · {reading.oxygen}% oxygen"
  </p>
}
