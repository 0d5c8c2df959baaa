// The sun, the tide and the showers. The tide comes a little later each day, as a real one does, so
// no two low tides are alike.
import math { tau }
import shading { Vec2, cos, sin, smoothstep, vec2 }

pub const steps_a_second = 60
pub const step_seconds: F32 = 1.0 / 60.0
pub const low_water: F32 = 10.5
pub const high_water: F32 = 30

const day_steps = 150 * steps_a_second
const tide_steps = 80 * steps_a_second
const shower_steps = 24 * steps_a_second

// The world opens at high water, which is 11 seconds before 8 am.
const first_time_of_day = day_steps * 8 / 24 - 11 * steps_a_second

pub type Weather { pub readonly steps: Int = 0, pub readonly cloud: F32 = 0, shower_ends: Int = 0 }

pub fn Weather.new() -> Weather { Weather {} }

pub fn Weather.step(edit self) {
  @steps += 1

  if steps_to_shower(@steps) == 0 { @call_shower() }
  clouding: F32 = if @is_showery() { 0.4 } else { -0.25 }
  @cloud = shading.saturate(@cloud + clouding * step_seconds)
}

// A shower comes by itself on every third ebb.
fn steps_to_shower(step: Int) -> Int { (tide_steps * 9 / 4 - step).floor_mod(3 * tide_steps) }

pub fn Weather.call_shower(edit self) { @shower_ends = @steps + shower_steps }
pub fn Weather.is_showery(self) -> Bool { @steps < @shower_ends }
pub fn Weather.rain(self) -> F32 { smoothstep(0.6, 1, @cloud) }

// A clock for ripples and swaying. It starts again each hour, before an F32 grows too coarse.
pub fn ripple_seconds(steps: Int) -> F32 { F32(steps % (3600 * steps_a_second)) * step_seconds }

// ## The sun

fn Weather.hour(self) -> F32 {
  F32((@steps + first_time_of_day) % day_steps) * 24 / F32(day_steps)
}

// What the clock says in a step, such as "9 am".
pub fn clock_at(step: Int) -> Text {
  hour = (step + first_time_of_day) % day_steps * 24 / day_steps
  "{(hour + 11) % 12 + 1} {if hour < 12 { "am" } else { "pm" }}"
}

// Where the sun is on its circle. It's above the horizon while y is positive, which is for most of
// a summer's day.
pub fn Weather.sun(self) -> Vec2 {
  angle = (@hour() - 12) / 24 * tau
  vec2(-sin(angle), (cos(angle) + 0.3) / 1.3)
}

pub fn Weather.daylight(self) -> F32 { smoothstep(-0.2, 0.25, @sun().y) }
pub fn Weather.sunshine(self) -> F32 { smoothstep(0, 0.7, @sun().y) * (1 - @cloud) }

// The way that sunbeams come from. It's steeper than the truth, so that a shadow stays near its
// rock.
pub fn Weather.toward_sun(self) -> Vec2 { vec2(@sun().x * 0.6, 1).normalize_or_zero() }

// ## The tide

// How many times the tide has turned to come in.
pub fn Weather.floods(self) -> Int { (@steps + tide_steps / 2) / tide_steps }

pub fn Weather.is_high_water(self) -> Bool { @steps % tide_steps == 0 }

// At high water, what the next tide will bring.
pub fn Weather.forecast(self) -> Text {
  low_tide = "Low tide at {clock_at(@steps + tide_steps / 2)}"
  will_rain = @is_showery() or steps_to_shower(@steps) < tide_steps
  if will_rain { "{low_tide}, with a shower" } else { low_tide }
}

// Goes from 0 at high water, through 0.5 at low water, to 1 at the next high water.
pub fn Weather.tide_phase(self) -> F32 { F32(@steps % tide_steps) / F32(tide_steps) }

pub fn Weather.tide(self) -> F32 { tide_at(@tide_phase()) }

// The sea lingers longer at low water than at high, since that's when there's most to watch.
pub fn tide_at(phase: F32) -> F32 {
  fullness = 0.5 + 0.5 * cos(phase * tau)
  shading.mix(low_water, high_water, fullness * (0.6 + 0.4 * fullness))
}

// The height of the sea at x, with its swell.
pub fn Weather.sea_level(self, x: F32) -> F32 {
  seconds = ripple_seconds(@steps)
  swell = sin(x * 0.21 - seconds * 1.7) * 0.32 + sin(x * 0.47 - seconds * 2.9) * 0.14
  @tide() + swell * (1 + @cloud * 0.7)
}
