import ../life/sample
import ../life/world { World }

// Points on a crab's eyes and across its shell.
const features = [
  vec2(-0.31, 1.5), vec2(0.31, 1.5), vec2(0, 0.74), vec2(-0.5, 0.74), vec2(0.5, 0.74),
  vec2(0, 1.05), vec2(0, 0.45),
]

// For each crab, how many of its features no other crab is drawn over.
fn features_in_sight(seen: World) -> List<Int> {
  (figures, glow) = (seen.crabs.map(one => Figure(one)), Light(seen.sky, 0.05))
  List.filled_by(figures.size, index => features.count(feature => {
    figure = figures[index]
    point = figure.feet + feature.rotate(direction(figure.tilt)) * figure.size
    figures[index + 1..].all(over => over.color_at(point, glow).a < 0.5)
  }))
}

test "each of the middle pool's nine crabs can be made out" {
  seen = sample.after(each(29, 40))
  expect seen.crabs.count(one => seen.coast.pool_at(52).has(one.legs.column())) == 9
  expect features_in_sight(seen).all(count => count >= 5)
}
