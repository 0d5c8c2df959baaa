// What one tide did to the crabs.
import ../rules/shore { Pool }
import ../rules/water { cell_size }
import ./crab { Loss }
import ./weather

// `crab_count` crabs that had one loss. `pin` is its place among the report's pins.
pub data Line { loss: Loss, crab_count: Int, pin: Int }

// `pins` are places along the shore, in drops, in the order of their letters.
pub type TideReport {
  pub readonly crab_count: Int,
  pub readonly lines: List<Line>,
  pub readonly pins: List<Int>,
}
  // The lines add up to the count.
  claim @lines.sum(line => line.crab_count) == @crab_count

// Whether crabs of one kind lost the same pool in the same step. One that the shrinking pool had
// left dry remembers it wider than the rest do, so it's enough that the two overlap.
fn are_shared(a: Loss, b: Loss) -> Bool {
  a.species == b.species
    and a.step == b.step
    and max(a.pool.from, b.pool.from) < min(a.pool.to, b.pool.to)
}

fn is_within(pin: Int, pool: Pool) -> Bool { pool.from * cell_size <= pin < pool.to * cell_size }

pub fn TideReport.new(losses: [Loss]) -> TideReport {
  claim result.crab_count == losses.size
  claim every line in result.lines { line.crab_count >= 1 and losses.has(line.loss) }
  claim every loss in losses {
    any line in result.lines { line.loss == loss or are_shared(line.loss, loss) }
  }

  claim every later in 1..result.lines.size {
    result.lines[later - 1].loss.step <= result.lines[later].loss.step
  }

  // Each line has the earliest pin that's within its pool.
  claim every line in result.lines {
    0 <= line.pin < result.pins.size
      and (if line.loss.pool.from < line.loss.pool.to {
        is_within(result.pins[line.pin], line.loss.pool)
      })
      and every earlier in 0..line.pin { not is_within(result.pins[earlier], line.loss.pool) }
  }

  var lines = List<Line>(), pins = List<Int>()
  for loss in losses.sorted_by(loss => loss.step) {
    if lines.find_where(line => are_shared(line.loss, loss)) is some(index) {
      lines[index].crab_count += 1
      continue
    }

    pin = pins.find_where(place => is_within(place, loss.pool)) else pins.size
    if pin == pins.size { pins.push((loss.pool.from + loss.pool.to) * (cell_size / 2)) }
    lines.push(Line { loss, crab_count: 1, pin })
  }

  TideReport { crab_count: losses.size, lines, pins }
}

// There are fewer crabs than letters.
pub fn letter(pin: Int) -> Text { "ABCDEFGHIJKLMNOPQRSTUVWXYZ"[pin..pin + 1] }

pub fn Line.words(self) -> Text {
  kind = @loss.species.name
  crabs = @crab_count.with_noun("{kind} crab", "{kind} crabs")
  "{letter(@pin)} · {weather.clock_at(@loss.step)} · {crabs} · {@loss.why.words}"
}
