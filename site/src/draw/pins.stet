// Where the report's pins stand.
import shading { Vec2, vec2 }
import ../life/slab
import ../rules/shore { Shore }

// How far a head is over the uncut rock, and from any other head, in cells.
const least_rise: F32 = 3
const head_room: F32 = 3.8

// A pin is stuck in the floor, straight under its head.
pub data Pin { head: Vec2, floor: F32 }

// `places` are in drops. A pin that would hide an earlier one's letter is made taller.
pub fn stand(places: [Int], coast: Shore) -> List<Pin> {
  var pins = List<Pin>()
  for place in places {
    x = slab.to_cells(place)
    var head = vec2(x, slab.rim(x) + least_rise)
    while pins.any(other => (other.head - head).length() < head_room) { head.y += 0.5 }
    pins.push(Pin { head, floor: slab.ground(coast, x) })
  }

  pins
}

test "pins in neighboring columns stand in the floor, and have their heads apart" {
  coast = slab.shore_at_tide(30)
  pins = stand([3_150_000, 3_250_000, 3_050_000, 8_750_000], coast)
  expect pins.map(pin => pin.head.x) == [31.5, 32.5, 30.5, 87.5]
  expect pins.map(pin => pin.floor.floor()) == [8, 8, 8, 23]
  for index, pin in pins {
    expect pins[..index].all(other => (other.head - pin.head).length() > 3.5)
  }
}
