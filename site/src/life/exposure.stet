// What the sky and the rock do to stranded water. The rates are in drops for each step.
import ../rules/shore { Shore }
import ../rules/water { Amount }

const air_contact = 200
const rock_contact = 60
const rock_degrees = 14
const breeze_contact = 110
const fastest_evaporation = 40
const heaviest_rain = 120

// What reaches one column from above. Each goes from 0 to 1.
pub data Exposure { daylight: F32 = 0, sunshine: F32 = 0, rain: F32 = 0 }

// A fraction of a rate, in whole drops.
pub fn share(rate: Amount, fraction: F32) -> Amount {
  (F32(rate) * fraction).to_int_clamped(0, rate)
}

pub fn Exposure.apply(self, edit coast: Shore, x: Int) {
  claim shore.keeps_salt(old coast, coast) and shore.keeps_rock(old coast, coast)
  claim shore.keeps_others(old coast, coast, x)

  coast.change(x, :rain(share(heaviest_rain, @rain)))
  if coast.columns[x].depth == 0 { return }

  (bottom, top) = (coast.columns[x].bottom_row(), coast.columns[x].top_row())
  surface_degrees = 13 + share(5, @daylight) + share(26, @sunshine)
  coast.change(x, :warm(top, surface_degrees, air_contact))
  coast.change(x, :warm(bottom, rock_degrees, rock_contact))
  coast.change(x, :aerate(top, 100, breeze_contact))
  coast.change(x, :evaporate(share(fastest_evaporation, 0.1 + 0.9 * @sunshine)))
  coast.change(x, :layer)
}

// The sky does the same to a column whatever the rest of the shore is like, so it carries nothing
// from one pool to another.
pub fn ignores_other_columns(
  sky: Exposure,
  take a: Shore,
  take b: Shore,
  x: Int,
) -> ProofOnly<Bool> {
  require 0 <= x < a.columns.size and x < b.columns.size
  claim result

  spec were_alike = identical(a.columns[x], b.columns[x])
  sky.apply(edit a, x)
  sky.apply(edit b, x)
  proof_only(not were_alike or identical(a.columns[x], b.columns[x]))
}
