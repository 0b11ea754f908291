// The machine is put together from rounded boxes, which one shader draws in several finishes.
import gpu
import graphics { RenderPass }
import math { pi }
import shading { Quad, Rgb, Rgba, Vec2, direction, noise, sin, smoothstep, srgb, vec2, white }
import ../geometry { Capsule, Rect, Vec, vec }
import ./paint { Paint, glossy, rounded_box, shadow_offset, toward_light }

pub const brass = srgb(0xe0aa48)
pub const steel = srgb(0xcfdbe0)
pub const iron = srgb(0x3d4c59)
pub const charcoal = srgb(0x1b222b)
pub const scarlet = srgb(0xd9503a)
pub const leaf = srgb(0x35a862)
pub const oak = srgb(0xb57c48)
pub const cream = srgb(0xf7ecd2)

// `enamel` and the three after it are beveled. Those and `paper` cast shadows.
pub type Finish = flat | glow | paper | enamel | wood | stripes | cog

pub data Piece {
  center: Vec2,
  half_size: Vec2,
  corner: F32,
  angle: F32 = 0.0,
  color: Rgb,
  alpha: F32 = 1.0,
  finish: Finish,
}

pub fn block(center: Vec, size: Vec, corner: F64, color: Rgb, finish: Finish = :enamel) -> Piece {
  Piece {
    center: center.to_f32(),
    half_size: size.to_f32() / 2,
    corner: F32(corner),
    color,
    finish,
  }
}

pub fn disc(center: Vec, radius: F64, color: Rgb, finish: Finish = :enamel) -> Piece {
  block(center, vec(radius, radius) * 2.0, radius, color, finish)
}

pub fn rod(from: Vec, to: Vec, radius: F64, color: Rgb, finish: Finish = :enamel) -> Piece {
  span = to - from
  size = vec(span.length(), 0.0) + 2.0 * radius
  block(from.mix(to, 0.5), size, radius, color, finish).turned(span.y.atan2(span.x))
}

pub fn Piece.turned(self, angle: F64) -> Piece {
  Piece { ..self, angle: F32(angle - (angle / (2.0 * pi)).round() * 2.0 * pi) }
}

pub fn Piece.faded(self, alpha: F64) -> Piece {
  Piece { ..self, alpha: F32(alpha.clamp(0.0, 1.0)) }
}

// Later pieces cover earlier ones.
pub fn draw(edit pass: RenderPass, pieces: [Piece], pixel_size: F32) {
  shadow_room: F32 = 13
  pass.draw_quads(
    gpu.Buffer.of(pieces),
    :premultiplied,
    piece => Quad.rectangle(piece.center, piece.half_size * 2 + shadow_room, piece.angle),
    (pixel, piece) => piece.color_at(pixel.position_2d() - piece.center, pixel_size) * piece.alpha,
  )
}

fn Piece.color_at(self, offset: Vec2, pixel_size: F32) -> Rgba {
  unturn = direction(-@angle)
  at = offset.rotate(unturn)
  distance = @distance(at)
  var paint = Paint(pixel_size)
  match @finish {
    :flat => paint.fill(distance, @color)
    :glow => return (@color * smoothstep(0, -@corner, distance).powi(2)).with_alpha(0)
    else => {
      paint.shadow(@distance(at - shadow_offset.rotate(unturn)), 0.5)
      lit = glossy(@pattern(at), @bevel(at, distance), toward_light.rotate(unturn))
      paint.fill(distance, if @finish == :paper { @color } else { lit })
    }
  }

  paint.color
}

fn Piece.distance(self, at: Vec2) -> F32 {
  distance = rounded_box(at, @half_size, @corner)
  if @finish != :cog { return distance }
  teeth = (@corner * 0.7).round()
  distance + smoothstep(-0.4, 0.4, sin(bearing(at) * teeth)) * smoothstep(-6, -4, distance) * 3
}

// A GPU's atan2 has no answer at the very center, so this is measured from just beside it.
fn bearing(at: Vec2) -> F32 { at.y.atan2(at.x + 1e-4) }

fn Piece.bevel(self, at: Vec2, distance: F32) -> Vec2 {
  width = min(min(@half_size.x, @half_size.y), max(@corner * 0.9, 1.6))
  core = @half_size - max(width, @corner)
  outward = (at - at.max(core * -1).min(core)).normalize_or_zero()
  outward * max(1 + distance / (if @finish == :cog { 2 } else { width }), 0.0) * 0.9
}

fn Piece.pattern(self, at: Vec2) -> Rgb {
  match @finish {
    :wood => @color * (0.72 + noise(at * vec2(0.03, 0.9) + 40) * 0.45)
    :stripes => @color.mix(charcoal, smoothstep(-0.25, 0.25, sin((at.x + at.y) * 0.8)))
    :cog => {
      web = smoothstep(0.74, 0.71, at.length() / @corner)
        * smoothstep(0.2, 0.23, at.length() / @corner)
      @color * (1 - web * (0.5 + smoothstep(-0.6, -0.4, sin(bearing(at) * 6)) * 0.38))
    }
    else => @color
  }
}
