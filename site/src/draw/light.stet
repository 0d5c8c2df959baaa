// The light of the moment. Every shader colors by it, which makes the parts look like one place.
import shading { Rgb, Vec2, exp, gray, rgb, smoothstep, srgb }
import ../life/weather { Weather }

// `ambient` reaches everything, and `direct` only what's in the sun. `pixel` is the width of one,
// in cells.
pub data Light {
  seconds: F32,
  pixel: F32,
  tide: F32,
  sun: Vec2,
  toward_sun: Vec2,
  day: F32,
  dusk: F32,
  sunshine: F32,
  cloud: F32,
  rain: F32,
  zenith: Rgb,
  haze: Rgb,
  ambient: Rgb,
  direct: Rgb,
}

pub fn Light.new(sky: Weather, seconds: F32, pixel: F32) -> Light {
  day = sky.daylight()
  dusk = exp(-(sky.sun().y * 3.6).powi(2)) * (1 - sky.cloud * 0.8)
  overcast = sky.cloud * day
  Light {
    seconds,
    pixel,
    tide: sky.tide(),
    sun: sky.sun(),
    toward_sun: sky.toward_sun(),
    day,
    dusk,
    sunshine: sky.sunshine(),
    cloud: sky.cloud,
    rain: sky.rain(),
    zenith: srgb(0x070d2b)
      .mix(srgb(0x3f97e0), day * day)
      .mix(srgb(0x4d4b94), dusk * 0.7)
      .mix(srgb(0x56657a), overcast),
    haze: srgb(0x253c6e)
      .mix(srgb(0xd5eef7), day)
      .mix(srgb(0xff9c5e), dusk * 0.9)
      .mix(srgb(0xa3b1ba), overcast),
    ambient: rgb(0.13, 0.19, 0.38)
        .mix(rgb(0.42, 0.47, 0.6), day)
        .mix(rgb(0.62, 0.38, 0.36), dusk * 0.7)
      + gray(overcast * 0.06),
    direct: rgb(0.7, 0.6, 0.42) * sky.sunshine().sqrt(),
  }
}

// The light on something that's out in the open.
pub fn Light.full(self) -> Rgb { @ambient + @direct }

// How much of this pixel a shape covers, given the distance to its edge, which is negative inside.
pub fn Light.cover(self, distance: F32) -> F32 { smoothstep(@pixel, -@pixel, distance) }
