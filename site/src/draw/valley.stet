// The view from the window: a Cretaceous valley, where a day goes by every four minutes. The hills
// behind the track are always dark, so that the toys stand out against them.
import math { tau }
import shading { Rgb, Vec2, exp, floor, fract, noise, random, rgb, sin, smoothstep, srgb, vec2 }
import ../geometry { fraction }
import ./paint { Paint, melt, stroke, taper }

const day_seconds = 240.0

const night_sky = srgb(0x0b1233)
const night_horizon = srgb(0x2a3f73)
const day_sky = srgb(0x3f9be0)
const day_horizon = srgb(0xc4ecf0)
const sunset = srgb(0xffa35c)
const sunlight = srgb(0xfff1c4)
const lava = srgb(0xff5a1f)
const forest = srgb(0x0e3a32)

// `hour` goes once round a circle each day, and is 0.0 at sunrise. Everything that moves out there
// is timed by it, so no number grows too large for the GPU.
pub type Valley { hour: F32, sun: Vec2, pub readonly daylight: F32, sky: Rgb, horizon: Rgb }

pub fn Valley.new(time: F64) -> Valley {
  hour = F32(fraction(time / day_seconds + 0.33) * tau)
  height = sin(hour) + 0.3
  daylight = smoothstep(-0.15, 0.7, height)
  Valley {
    hour,
    sun: vec2(500 - hour.cos() * 170, 222 - height * 68),
    daylight,
    sky: night_sky.mix(day_sky, daylight * daylight),
    horizon: night_horizon
      .mix(day_horizon, daylight)
      .mix(sunset, exp(-(height - 0.42).powi(2) * 7) * 0.85),
  }
}

pub fn Valley.color_at(self, at: Vec2, pixel_size: F32) -> Rgb {
  var paint = Paint(pixel_size)
  @paint_sky(edit paint, at)
  paint.fill(ridge(at, 208, 30, 0.017), @land(0.55))
  @paint_volcano(edit paint, at - vec2(548, 166))

  // The herd is out of sight at both ends of its walk.
  lead = vec2(160 + fract(@hour / F32(tau) * 2 + 0.85) * 780, 214)
  herd = min(
    sauropod(at - lead, @hour * 110),
    sauropod((at - lead - vec2(-58, 6)) * 1.9, @hour * 190) / 1.9,
  )
  paint.fill(herd, @land(0.87))
  paint.fill(ridge(at, 222, 9, 0.012), @land(0.9 + smoothstep(45, 15, (at.y - 250).abs()) * 0.07))
  paint.fill(conifers(at, 292, 13), @land(0.975))
  paint.fill(conifers(at, 328, 19), @land(1))
  paint.color.rgb()
}

// The nearer the land is, the less of the horizon's haze lies over it.
fn Valley.land(self, nearness: F32) -> Rgb {
  haze = @horizon.mix(@sky, 0.6) * rgb(0.75, 1, 0.85)
  haze.mix(forest * (0.35 + @daylight * 0.65), nearness)
}

fn Valley.paint_sky(self, edit paint: Paint, at: Vec2) {
  paint.wash(@sky.mix(@horizon, smoothstep(110, 215, at.y)), 1)
  paint.fill(
    star(at),
    sunlight,
    smoothstep(0.3, 0, @daylight) * (0.6 + sin(@hour * 90 + at.x) * 0.3),
  )
  moon = at - (vec2(1000, 414) - @sun)
  paint.fill(
    max(moon.length() - 9, 8 - (moon - vec2(4, -2)).length()),
    sunlight,
    smoothstep(0.5, 0, @daylight),
  )
  paint.wash(sunlight, exp((at - @sun).length() / -26) * @daylight * 0.8)
  paint.fill((at - @sun).length() - 11, sunlight)

  wind = vec2(at.x * 0.011 - sin(@hour) * 2, at.y * 0.07 + @hour.cos() * 2)
  cloud = smoothstep(0.6, 0.75, noise(wind) * 0.75 + noise(wind * 3.1) * 0.25)
  paint.wash(@horizon * 1.25, cloud * 0.6)
}

// `at` is measured from the crater.
fn Valley.paint_volcano(self, edit paint: Paint, at: Vec2) {
  for puff in 0..6 {
    age = fract(@hour / F32(tau) * 16 + F32(puff) / 6)
    center = vec2(age * age * 44 + sin(F32(puff) * 2) * age * 5, 4 - age * 40)
    paint.fill((at - center).length() - 4 - age * 10, @horizon * 0.9 + 0.04, (1 - age) * 0.45)
  }

  cone =
    max((at.x.abs() - 9 - at.y * 0.9 - at.y * at.y * 0.014) * 0.6, sin(at.x * 0.7) * 0.7 - at.y)
  gullies = noise(vec2(at.x / (at.y.abs() + 9) * 4, at.y * 0.06))
  paint.fill(cone, @land(0.7 + smoothstep(0.45, 0.55, gullies) * 0.05))
  paint.fill(cone, lava, smoothstep(0.1, 0.02, (gullies - 0.5).abs()) * smoothstep(30, 0, at.y))
  paint.wash(lava, exp(at.length() / -9) * (0.6 - @daylight * 0.45))
}

fn star(at: Vec2) -> F32 {
  cell = (at / 14).map(floor)
  luck = random((cell.x + cell.y * 97).to_int_clamped(0, 99_999))
  (at - (cell + vec2(luck, fract(luck * 37)) * 0.8 + 0.1) * 14).length() - fract(luck * 91) * 0.7
}

fn ridge(at: Vec2, level: F32, height: F32, frequency: F32) -> F32 {
  along = vec2(at.x * frequency, level)
  level - (noise(along) + noise(along * 3) * 0.25 - 0.6) * height - at.y
}

fn conifers(at: Vec2, level: F32, width: F32) -> F32 {
  tree = floor(at.x / width)
  below_tip =
    at.y - level + (noise(vec2(tree * 0.23, level)) * 1.5 + sin(tree * 12.9) * 0.25) * width
  (
    (at.x - (tree + 0.5) * width).abs()
      - below_tip * 0.3
      - fract(below_tip / width * 3) * width * 0.09
  )
}

fn sauropod(at: Vec2, stride: F32) -> F32 {
  head = vec2(25 + sin(stride * 0.5) * 2, -29)
  neck = min(taper(at, vec2(8, -4), head, 4, 1.4), stroke(at, head, head + vec2(4, 0.8), 1.9))
  trunk = melt(
    stroke(at, vec2(-6, -1), vec2(5, -2), 6.5),
    taper(at, vec2(-10, -2), vec2(-38, -5), 3.5, 0.3),
    4,
  )
  var shape = melt(trunk, neck, 4)
  for leg in 0..4 {
    hip = vec2(if leg < 2 { -7 } else { 6 }, 1)
    shape = min(shape, stroke(at, hip, hip + vec2(sin(stride + F32(leg) * 2.6) * 3, 14), 2))
  }

  shape
}
