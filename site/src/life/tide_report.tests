import ../rules/reason { Reason }
import ./crab { Species }

fn lost(species: Species, from: Int, to: Int, step: Int, why: Reason = :hot) -> Loss {
  Loss { species, pool: Pool { from, to }, step, why }
}

fn words_of(losses: [Loss]) -> List<Text> { TideReport(losses).lines.map(line => line.words()) }

test "crabs share a line only if they're of one kind, and lost one pool in one step" {
  expect words_of([
    lost(:red, 80, 95, 1200), lost(:green, 80, 95, 1200), lost(:red, 20, 40, 1200, why: :gone),
    lost(:red, 80, 95, 1201), lost(:red, 81, 94, 1200), lost(:red, 95, 99, 1200),
  ])
    == [
      "A · 9 am · 2 red crabs · too hot", "A · 9 am · 1 green crab · too hot",
      "B · 9 am · 1 red crab · pool gone", "C · 9 am · 1 red crab · too hot",
      "A · 9 am · 1 red crab · too hot",
    ]
}

test "lines go by when the pool was lost, and take the earliest pin in it, or else its middle" {
  report = TideReport([
    lost(:purple, 20, 60, 3000, why: :stale), lost(:red, 20, 31, 2000, why: :fresh),
    lost(:green, 46, 60, 1000, why: :briny), lost(:green, 46, 53, 4000),
  ])

  expect report.lines.map(line => line.words()) == [
    "A · 8 am · 1 green crab · too briny", "B · 11 am · 1 red crab · too fresh",
    "A · 2 pm · 1 purple crab · too stale", "C · 4 pm · 1 green crab · too hot",
  ]
  expect report.pins == [5_300_000, 2_550_000, 4_950_000]
}

type Few = u8 where it < 3

test "among pools that don't overlap, each line counts just its own crabs" (
  picks: List<(Species, Few, Few)>,
) {
  losses = picks.map(((kind, pool, step)) => lost(kind, Int(pool) * 9, Int(pool) * 9 + 9, step))
  report = TideReport(losses)
  expect report.lines.size == Set.of(picks).size
  expect report.pins.size == Set.of(picks.map(pick => pick.1)).size
  for line in report.lines {
    expect line.crab_count == losses.count(loss => loss == line.loss)
  }
}
