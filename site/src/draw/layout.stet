// Where the pools' signs go. Everything is in whole pixels from the window's top left corner.

// The least space around a sign, between a sign and its pool, and from a stem to its sign's end.
const margin = 3
const shortest_stem = 14
const shoulder = 10

// How far a sign looks for a place, and in what steps.
const longest_stem = 150
const stride = 6

pub data Area { left: Int, top: Int, right: Int, bottom: Int }

fn are_apart(a: Area, b: Area) -> Bool {
  a.right + margin <= b.left
    or b.right + margin <= a.left
    or a.bottom + margin <= b.top
    or b.bottom + margin <= a.top
}

// The window down to the dock, and the controls that float over that.
pub data Room { width: Int, height: Int, controls: List<Area> }

// A sign's size, and its pool. Its stem stands at `x`, where the pool's floor is at `floor`.
pub data Request { width: Int, height: Int, pool: Area, x: Int, floor: Int }

// A stem is the upright line from a sign to its pool.
pub data Place { sign: Area, stem: Area }

// Whether neither sign covers the other, or the other's stem.
fn are_clear(a: Place, b: Place) -> Bool {
  are_apart(a.sign, b.sign) and are_apart(a.sign, b.stem) and are_apart(a.stem, b.sign)
}

// Whether a sign can be read here, and hides no pool. It's wholly in the window, unless its pool is
// off to one side, and then it's wholly out.
fn Room.allows(self, sign: Area, request: Request, requests: [Request]) -> Bool {
  is_in_view = 0 <= sign.left and sign.right <= @width
  is_out_of_view = sign.right <= 0 or @width <= sign.left
  (if 0 <= request.x <= @width { is_in_view } else { is_out_of_view })
    and 0 <= sign.top
    and sign.bottom <= @height
    and @controls.all(control => are_apart(sign, control))
    and requests.all(other => are_apart(sign, other.pool))
}

// Whether a sign has its full size, and its stem runs from it to its own pool's floor or surface.
spec fn is_tied(place: Place, request: Request) -> Bool {
  (sign, stem) = (place.sign, place.stem)
  sign.right - sign.left == request.width
    and sign.bottom - sign.top == request.height
    and sign.left < stem.left < request.x < stem.right < sign.right
    and ((stem.top == request.floor and stem.bottom == sign.top)
      or (stem.top == sign.bottom and stem.bottom == request.pool.top))
}

// Whether two areas share a pixel.
spec fn overlap(a: Area, b: Area) -> Bool {
  max(a.left, b.left) < min(a.right, b.right) and max(a.top, b.top) < min(a.bottom, b.bottom)
}

// The widest pools choose first, and one that finds no place left goes without a sign.
pub fn Room.arrange(self, requests: [Request]) -> List<Place?> {
  claim result.size == requests.size
  claim every index, found in result {
    if found is some(place) {
      is_tied(place, requests[index]) and @allows(place.sign, requests[index], requests)
    }
  }

  // No sign covers a control, a pool, another sign or another's stem.
  claim every index, found in result {
    if found is some(place) {
      (every control in @controls { not overlap(place.sign, control) })
        and (every request in requests { not overlap(place.sign, request.pool) })
        and every at, other in result {
          if at != index and other is some(rival) {
            not overlap(place.sign, rival.sign) and not overlap(place.sign, rival.stem)
          }
        }
    }
  }

  var places = List<Place?>.filled(requests.size, none)
  order = List
    .filled_by(requests.size, index => index)
    .sorted_by(index => requests[index].pool.left - requests[index].pool.right)
  for index in order {
    // If it can, a sign stays out of the way of the pools that have yet to choose.
    waiting = order.filter(other => other != index and places[other] is none)
    ways_out = waiting.map(other => way_out(requests[other]))
    places[index] = @nearest_place(requests[index], requests, places, ways_out)
      else @nearest_place(requests[index], requests, places, [])
  }

  places
}

// The line through a pool that it needs for a stem and a sign, over it or under it.
fn way_out(request: Request) -> Area {
  reach = shortest_stem + request.height
  Area {
    left: request.x - shoulder,
    top: request.pool.top - reach,
    right: request.x + shoulder,
    bottom: request.pool.bottom + reach,
  }
}

// A sign would rather be near its pool than far, under it than over, and centered than not.
fn Room.nearest_place(
  self,
  request: Request,
  requests: [Request],
  taken: [Place?],
  avoided: [Area],
) -> Place? {
  claim if result is some(place) {
    is_tied(place, request) and @allows(place.sign, request, requests) and every found in taken {
      if found is some(other) { are_clear(place, other) }
    }
  }

  Request { width, height, pool, x, floor } = request
  for length in shortest_stem..longest_stem by stride {
    // A pool may be hidden behind the dock.
    (under, over) = (pool.bottom + length, min(pool.top - length, @height + shortest_stem - length))
    for (top, stem_top, stem_bottom) in [(under, floor, under), (over - height, over, pool.top)] {
      for shift in 0..width / 2 - shoulder by stride {
        for left in [x - width / 2 - shift, x - width / 2 + shift] {
          place = Place {
            sign: Area { left, top, right: left + width, bottom: top + height },
            stem: Area { left: x - 1, top: stem_top, right: x + 1, bottom: stem_bottom },
          }

          if @allows(place.sign, request, requests)
              and avoided.all(area => are_apart(place.sign, area))
              and taken.all(found => found.map(other => are_clear(place, other)) else true) {
            return place
          }
        }
      }
    }
  }

  none
}
