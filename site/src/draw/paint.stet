// What the shaders share. A shape is given as a pixel's distance from its edge, negative inside.
import shading {
  Rgb, Rgba, Vec2, Vec3, black, saturate, smoothstep, sqrt, transparent, vec2, white,
}

// Everything is lit from the upper left, and so casts its shadow down and to the right.
pub const toward_light = Vec2 { x: -0.35, y: -0.65 }
pub const shadow_offset = Vec2 { x: 1.6, y: 2.6 }

// The color of one pixel, built up in layers. It's premultiplied by its alpha.
pub type Paint { pub readonly color: Rgba = transparent, pixel_size: F32 }

pub fn Paint.new(pixel_size: F32) -> Paint { Paint { pixel_size } }

pub fn Paint.wash(edit self, color: Rgb, alpha: F32) { @color = @color.mix(color.opaque(), alpha) }

pub fn Paint.fill(edit self, distance: F32, color: Rgb, alpha: F32 = 1.0) {
  @wash(color, saturate(0.5 - distance / @pixel_size) * alpha)
}

// Fills a shape and gives it a dark edge, as in a picture book.
pub fn Paint.ink(edit self, distance: F32, color: Rgb) {
  @fill(distance - 0.3, color * 0.12)
  @fill(distance + 0.2, color)
}

pub fn Paint.shadow(edit self, distance: F32, alpha: F32) {
  @wash(black, smoothstep(3.0, -2.0, distance) * alpha)
}

// From the nearest point of a line to `at`.
pub fn from_line(at: Vec2, from: Vec2, to: Vec2) -> Vec2 {
  span = to - from
  at - from - span * saturate((at - from).dot(span) / max(span.length_squared(), 1e-6))
}

pub fn stroke(at: Vec2, from: Vec2, to: Vec2, radius: F32) -> F32 {
  from_line(at, from, to).length() - radius
}

// A stroke whose radius goes from `wide` to `narrow`.
pub fn taper(at: Vec2, from: Vec2, to: Vec2, wide: F32, narrow: F32) -> F32 {
  along = saturate((at - from).dot(to - from) / (to - from).length_squared())
  stroke(at, from, to, wide + (narrow - wide) * along)
}

pub fn rounded_box(at: Vec2, half_size: Vec2, corner: F32) -> F32 {
  past = at.abs() - half_size + corner
  past.max(vec2(0, 0)).length() + min(max(past.x, past.y), 0.0) - corner
}

// Two shapes as one, with the crease between them filled in.
pub fn melt(a: F32, b: F32, fillet: F32) -> F32 {
  overlap = max(fillet - (a - b).abs(), 0.0)
  min(a, b) - overlap * overlap / (4 * fillet)
}

// A shiny surface. `slope` is the part of its normal that lies in the picture's plane.
pub fn glossy(color: Rgb, slope: Vec2, light: Vec2) -> Rgb {
  normal = Vec3.of(slope, sqrt(max(1 - slope.length_squared(), 0.04))).normalize_or_zero()
  lit = saturate(normal.dot(Vec3.of(light, 0.67)))
  color * (0.42 + lit * 0.72) + white * (smoothstep(0.93, 1.0, lit) * 0.22)
}
