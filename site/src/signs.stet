// The pools' signs. This measures them and shows them, and draw/layout.stet finds their places.
import page
import shading { Camera2d, Vec2, vec2 }
import ./draw/framing
import ./draw/layout { Area, Place, Request, Room }
import ./life/slab
import ./life/survey { Sign }
import ./play

// What the signs have to fit into, and the size of each, as the browser has laid them out.
data Measures { room: Room, window_height: F32, sizes: List<(Int, Int)> }

fn area_of(selector: Str) -> Area? {
  rect = try page.rect(selector)
  (left, top) = (rect.x.to_int_clamped(), rect.y.to_int_clamped())
  Area {
    left,
    top,
    right: left + rect.width.ceil().to_int_clamped(),
    bottom: top + rect.height.ceil().to_int_clamped(),
  }
}

fn measure(count: Int) -> Measures? {
  (window, list) = (try area_of("main"), try area_of(".signs"))
  var sizes = List<(Int, Int)>()
  for number in 1..=count {
    sign = try area_of(".signs li:nth-child({number})")
    sizes.push((sign.right - sign.left, sign.bottom - sign.top))
  }

  var controls = [".heading", ".time", ".turn", ".report"].filter_map(part => area_of(part))
  for number in 1..=(play.visit.report?.pins.size else 0) {
    controls.push(try area_of(".pin:nth-child({number}) b"))
  }

  Measures {
    room: Room { width: list.right, height: list.bottom - 1, controls },
    window_height: F32(window.bottom),
    sizes,
  }
}

fn places_of(signs: [Sign], measures: Measures?, camera: Camera2d) -> List<Place?> {
  known = measures else return []
  if known.sizes.size != signs.size { return [] }
  window = vec2(F32(known.room.width), known.window_height)
  known.room.arrange(
    List.filled_by(
      signs.size,
      index => request_for(signs[index], known.sizes[index], camera, window),
    )
  )
}

fn pixel_of(x: F32, y: F32, camera: Camera2d, window: Vec2) -> (Int, Int) {
  pixel = framing.to_window(camera, vec2(x, y)) * window
  (pixel.x.to_int_clamped(), pixel.y.to_int_clamped())
}

fn request_for(sign: Sign, size: (Int, Int), camera: Camera2d, window: Vec2) -> Request {
  (from, to) = (F32(sign.pool.from), F32(sign.pool.to))
  (left, top) = pixel_of(from, sign.surface, camera, window)
  (right, bottom) = pixel_of(to, sign.floors.min() else sign.surface, camera, window)

  // The stem stands in the middle of as much of the pool as shows, if that's enough to point at.
  (first, last) = (max(from, camera.top_left.x), min(to, camera.top_left.x + camera.size.x))
  middle = if last - first >= 3 { (first + last) / 2 } else { (from + to) / 2 }
  (x, floor) =
    pixel_of(middle, sign.floors[slab.column_at(middle) - sign.pool.from], camera, window)
  Request { width: size.0, height: size.1, pool: Area { left, top, right, bottom }, x, floor }
}

pub view PoolSigns() {
  var measures: Measures? = none
  live places = places_of(play.signs, @measures, play.camera)

  // This is done before the browser paints, so a sign never shows in a place that it has outgrown.
  // They're only arranged again when something has changed.
  task keep_measuring {
    restart on play.signs

    loop {
      await next_draw()
      latest = measure(play.signs.size)
      if latest != @measures { @measures = latest }
      _ = await Window.next_frame()
    }
  }

  <ul class="signs" aria-label="Pools">
    for index, sign in play.signs key index {
      <PoolSign sign={sign} place={@places.get(index) else none}/>
    }
  </ul>
}

// One that has no place is hidden, but is still there to be measured.
view PoolSign(sign: Sign, place: Place?) {
  <li
    class="{sign.verdict.name}"
    class.unplaced={place is none}
    style.left="{place?.sign.left else 0}px"
    style.top="{place?.sign.top else 0}px"
  >
    <strong>"{sign.heading()} · {sign.crab_count.with_noun("crab", "crabs")}"</strong>
    <small>{sign.who_can_stay()}</small>
    if place is some(found) {
      <i
        class="stem"
        style.left="{found.stem.left}px"
        style.top="{found.stem.top}px"
        style.height="{found.stem.bottom - found.stem.top}px"
      ></i>
    }
  </li>
}
