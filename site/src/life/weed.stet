// Seaweed gives off oxygen in the light, and uses it up in the dark.
import shading { clamp }
import ../rules/shore { Shore }
import ./exposure { share }
import ./weather { step_seconds }

// A plant never withers past a stub, so it can always grow back.
pub const stub_height: F32 = 1.5
pub const full_height: F32 = 5

// How many drops a plant works on in each step, for each cell of its height.
const day_contact = 90
const night_contact = 230

// `touch` is the number of the touch that planted it, which tells it from one that stood there
// before.
pub data Weed { column: Int, height: F32 = stub_height, touch: Int = 0 }

pub fn Weed.is_wet(self, coast: Shore) -> Bool { shore.is_pool_deep(coast.columns[@column]) }

pub fn Weed.step(edit self, edit coast: Shore, daylight: F32) {
  claim shore.keeps_salt(old coast, coast) and shore.keeps_rock(old coast, coast)
  claim shore.keeps_others(old coast, coast, old @column)

  growth: F32 = if @is_wet(coast) { 0.2 + 0.6 * daylight } else { -0.06 * daylight }
  @height = clamp(@height + growth * step_seconds, stub_height, full_height)
  if not @is_wet(coast) { return }

  // Whatever is taller than the water lies along the surface, and breathes in the top cell.
  root = coast.columns[@column].bottom_row()
  for row in root..root + @height.to_int_clamped(1, 9) {
    coast.change(@column, :aerate(row, 170, share(day_contact, daylight)))
    coast.change(@column, :aerate(row, 0, share(night_contact, 1 - daylight)))
  }
}
