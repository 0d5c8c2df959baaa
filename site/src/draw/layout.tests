// A sign of 100 by 40, for a pool that's 50 deep and has its surface at 100.
fn request(left: Int, right: Int) -> Request {
  pool = Area { left, top: 100, right, bottom: 150 }
  Request { width: 100, height: 40, pool, x: (left + right) / 2, floor: 150 }
}

fn corners(room: Room, requests: [Request]) -> List<(Int, Int)?> {
  room.arrange(requests).map(found => found.map(place => (place.sign.left, place.sign.top)))
}

test "a sign hangs under the middle of its pool, or floats over it if the dock is in the way" {
  expect corners(Room { width: 400, height: 204, controls: [] }, [request(150, 250)])
    == [some((150, 164))]
  expect corners(Room { width: 400, height: 203, controls: [] }, [request(150, 250)])
    == [some((150, 46))]
}

test "a sign steps aside for a wider pool's, and for the window's edge" {
  expect corners(Room { width: 400, height: 300, controls: [] }, [
    request(110, 130), request(150, 250), request(360, 400),
  ]) == [some((46, 164)), some((150, 164)), some((300, 164))]
}

test "where there isn't room for all, the widest pools get the signs" {
  narrow = Room { width: 140, height: 204, controls: [] }
  expect corners(narrow, [request(40, 55), request(55, 85), request(85, 105)])
    == [none, some((20, 164)), some((39, 46))]
}

data Shape { gap: u8, width: u8, sign_width: u8 }

test "three pools side by side all get signs, even with no room under them" (shapes: [Shape; 3]) {
  var requests = List<Request>(), right = 200
  for shape in shapes {
    left = right + 8 + Int(shape.gap) % 60
    right = left + 24 + Int(shape.width) % 100
    requests.push(Request {
      ..request(left, right),
      width: 120 + Int(shape.sign_width) % 90,
      pool: Area { left, top: 300, right, bottom: 350 },
      floor: 350,
    })
  }

  expect Room { width: 1000, height: 360, controls: [] }.arrange(requests)
    .all(place => place is not none)
}
