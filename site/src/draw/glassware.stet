// The glass of the hopper and of the tube, which is drawn over the toys inside them.
import gpu
import graphics { RenderPass }
import shading { Quad, Rgba, Vec2, fract, smoothstep, srgb, vec2 }
import ../geometry { fraction }
import ../hopper { half_width, middle, rim, shoulder, throat, throat_half_width }
import ../way_back { bend_radius, mouth, spout, tube_radius }
import ./paint { Paint, from_line }

const tint = srgb(0xc8f0ff)

pub fn draw(edit pass: RenderPass, time: F64, pixel_size: F32) {
  (lower, upper) = (mouth.to_f32() - vec2(0, bend_radius), spout.to_f32() + vec2(0, bend_radius))
  draft = F32(fraction(time * 2.6))
  pass.draw_quads(
    gpu.Buffer.of([Quad.rectangle(vec2(110, 200), vec2(220, 400), 0)]),
    :premultiplied,
    quad => quad,
    (pixel, _) => {
      at = pixel.position_2d()
      var paint = Paint(pixel_size)
      paint.fill(funnel(at), tint, glint(at, funnel(at)))
      paint_tube(edit paint, at, from_line(at, lower, upper), draft)
      paint.color
    },
  )
}

fn funnel(at: Vec2) -> F32 {
  from_corner = vec2((at.x - middle).abs() - half_width, at.y - shoulder)
  outward = vec2(throat - shoulder, half_width - throat_half_width).normalize_or_zero()
  max(max(from_corner.x, from_corner.dot(outward)), max(rim - at.y, at.y - throat))
}

// The tube keeps its distance from the line between the centers of its two bends. Puffs of air
// climb it as `draft` goes from 0.0 to 1.0.
fn paint_tube(edit paint: Paint, at: Vec2, from_axis: Vec2, draft: F32) {
  across = (from_axis.length() - bend_radius) / tube_radius
  shine =
    smoothstep(0.16, 0.04, (across - 0.5).abs()) * 0.16 + smoothstep(0.75, 1, across.abs()) * 0.35
  puff = smoothstep(0.06, 0, (fract((at.y - across * across * 9) / 100 + draft) - 0.5).abs())
  paint.fill(max((across.abs() - 1) * tube_radius, from_axis.x), tint, 0.03 + shine + puff * 0.05)
}

// How much glass hides of what's behind it: little, except at its edge and in slanting streaks.
fn glint(at: Vec2, distance: F32) -> F32 {
  streak = fract((at.x + at.y * 0.55) / 120 + 0.45)
  0.035
    + smoothstep(0.09, 0.07, (streak - 0.15).abs()) * 0.045
    + smoothstep(-3.5, 0, distance) * 0.25
}
