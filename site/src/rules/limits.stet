// The water that a crab can live in.
import ./water { Water }

// Salt is in parts per thousand, and oxygen in percent.
pub data Limits { least_salt: u8, most_salt: u8, most_degrees: u8, least_oxygen: u8 }

pub type Verdict = livable | hot | briny | fresh | stale | dry

pub fn Limits.judge(self, cell: Water) -> Verdict {
  claim (result == :livable)
    == (cell.volume > 0
      and @least_salt * cell.volume <= cell.salt <= @most_salt * cell.volume
      and cell.heat <= @most_degrees * cell.volume
      and cell.oxygen >= @least_oxygen * cell.volume)

  if cell.volume == 0 { return :dry }
  if cell.salt > cell.volume * @most_salt { return :briny }
  if cell.salt < cell.volume * @least_salt { return :fresh }
  if cell.heat > cell.volume * @most_degrees { return :hot }
  if cell.oxygen < cell.volume * @least_oxygen { return :stale }
  :livable
}
