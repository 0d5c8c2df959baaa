test "a shadow falls away from the sun, and never upward" {
  rock = Boulder { at: vec2(50, 30), radius: 4 }
  toward_sun = vec2(0.6, 0.8)
  expect rock.shade(vec2(44, 22), toward_sun) == 1
  expect rock.shade(vec2(52, 22), toward_sun) == 0
  expect rock.shade(vec2(56, 38), toward_sun) == 0
}

test "a boulder that's let go anywhere comes to rest on the slab" (x: i16, y: i8) {
  var rock = Boulder(50, 4)
  for _ in 0..60 { rock.carry_toward(vec2(F32(x), F32(y))) }
  for _ in 0..180 { rock.fall() }
  expect 0 < rock.at.x < F32(slab.width)
  expect rock == Boulder(rock.at.x, 4)
}
