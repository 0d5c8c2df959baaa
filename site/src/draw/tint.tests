fn refuge_tint(cell: Water) -> Rgb { Lens.refuges.color(cell) }

fn is_about(color: Rgb, hex: u32) -> Bool {
  wanted = srgb(hex)
  (color.r - wanted.r).abs() + (color.g - wanted.g).abs() + (color.b - wanted.b).abs() < 0.001
}

test "each trouble has its own color, which deepens with each species that it drives out" {
  expect is_about(refuge_tint(Water(9)), 0x0ae0c8)
  for (degrees, hex) in [(27, 0xffd23f), (30, 0xff9a26), (33, 0xf5541f)] {
    expect is_about(refuge_tint(Water(9, degrees: degrees)), u32(hex))
  }

  expect is_about(refuge_tint(Water(9, salinity: 48)), 0xff70bd)
  expect is_about(refuge_tint(Water(9, salinity: 20)), 0xc8e2ff)
  expect is_about(refuge_tint(Water(9, oxygen: 40)), 0x7c55e0)
}

test "each lens reads its own measure, and reaches the ends of its ramp at its legend's figures" {
  expect is_about(Lens.heat.color(Water(9, degrees: 12)), 0x2b7bf0)
  expect is_about(Lens.heat.color(Water(9, degrees: 24)), 0xf4f0e6)
  expect is_about(Lens.heat.color(Water(9, degrees: 36)), 0xf03a1a)
  expect is_about(Lens.salt.color(Water(9, salinity: 10)), 0xf0f6ff)
  expect is_about(Lens.salt.color(Water(9, salinity: 35)), 0x2b9bf0)
  expect is_about(Lens.salt.color(Water(9, salinity: 60)), 0xeb3a9c)
  expect is_about(Lens.oxygen.color(Water(9, oxygen: 30)), 0x5527b0)
  expect is_about(Lens.oxygen.color(Water(9, oxygen: 80)), 0x2b9bf0)
  expect is_about(Lens.oxygen.color(Water(9, oxygen: 130)), 0xb4ff6b)
}
