// A plastic ankylosaur. It's painted over the same capsules that the physics uses, so that what
// seems to touch does.
import gpu
import graphics { RenderPass }
import shading { Quad, Rgb, Rgba, Vec2, clamp, direction, round, srgb, vec2, white }
import ../body { Body }
import ../breeds { Outline }
import ../geometry { Capsule, Vec }
import ./paint { Paint, from_line, glossy, melt, shadow_offset, stroke, taper, toward_light }
import ./pieces { charcoal, cream }

const plastics = [
  srgb(0xff7a4d), srgb(0x9ad63f), srgb(0x45c1f5), srgb(0xffc531), srgb(0xff7fb5), srgb(0xb392ff),
]

pub fn plastic_of(toy: Int) -> Rgb { plastics[toy.floor_mod(plastics.size)] }

pub data Figure { at: Vec2, angle: F32, mirror: F32, scale: F32, color: Rgb }

pub fn Figure.new(body: Body, color: Rgb, scale: F64 = 1.0) -> Figure {
  mirror: F32 = if body.is_mirrored { -1 } else { 1 }
  Figure { at: body.at.to_f32(), angle: F32(body.angle), mirror, scale: F32(scale), color }
}

// A figure that has the middle of its outline at `center`, wherever its weight is.
pub fn Figure.centered(
  center: Vec,
  body: Body,
  outline: Outline,
  color: Rgb,
  scale: F64,
) -> Figure {
  at = center + (body.at - body.bounds(outline).center()) * scale
  Figure(Body { ..body, at }, color, scale)
}

// A direction in the picture, as the standing toy would see it.
fn Figure.to_own(self, offset: Vec2) -> Vec2 {
  offset.rotate(direction(-@angle)) * vec2(@mirror, 1)
}

data Limb { from: Vec2, to: Vec2, radius: F32 }

fn Limb.new(part: Capsule) -> Limb {
  Limb { from: part.from.to_f32(), to: part.to.to_f32(), radius: F32(part.radius) }
}

fn Limb.distance(self, at: Vec2) -> F32 { stroke(at, @from, @to, @radius) }
fn Limb.slope(self, at: Vec2) -> Vec2 { from_line(at, @from, @to) / @radius }
fn Limb.middle(self) -> Vec2 { @from.mix(@to, 0.5) }

// An Outline in the GPU's numbers.
data Mold {
  belly: Limb,
  shell: Limb,
  head: Limb,
  tail: Limb,
  club: Limb,
  front_leg: Limb,
  hind_leg: Limb,
}

fn Mold.new(outline: Outline) -> Mold {
  Mold {
    belly: Limb(outline.belly),
    shell: Limb(outline.shell),
    head: Limb(outline.head),
    tail: Limb(outline.tail),
    club: Limb(outline.club),
    front_leg: Limb(outline.front_leg),
    hind_leg: Limb(outline.hind_leg),
  }
}

pub fn draw(edit pass: RenderPass, figures: [Figure], outline: Outline, pixel_size: F32) {
  mold = Mold(outline)
  pass.draw_quads(
    gpu.Buffer.of(figures),
    :premultiplied,
    figure => Quad.rectangle(figure.at, vec2(78, 46) * figure.scale, figure.angle),
    (pixel, figure) => mold.color_at(pixel.position_2d(), figure, pixel_size),
  )
}

fn Mold.color_at(self, position: Vec2, figure: Figure, pixel_size: F32) -> Rgba {
  at = figure.to_own(position - figure.at) / figure.scale
  (light, skin) = (figure.to_own(toward_light), figure.color.mix(cream, 0.3))
  var paint = Paint(pixel_size / figure.scale)
  paint.shadow(
    @silhouette(at - figure.to_own(shadow_offset)),
    0.45 * min(figure.scale, 1.0).powi(2),
  )
  if @silhouette(at) > 6 { return paint.color }

  paint_leg(edit paint, at + vec2(3.2, 0.2), @front_leg, skin * 0.4, light)
  paint_leg(edit paint, at - vec2(3.2, -0.2), @hind_leg, skin * 0.4, light)
  @paint_tail(edit paint, at, skin, figure.color, light)
  paint.ink(@trunk(at), glossy(skin, @belly.slope(at) * vec2(0.3, 1), light))
  paint_leg(edit paint, at, @front_leg, skin, light)
  paint_leg(edit paint, at, @hind_leg, skin, light)
  @paint_armor(edit paint, at, figure.color, light)
  @paint_head(edit paint, at, skin, figure.color, light)
  @paint_face(edit paint, at, figure.to_own(vec2(0, 1)))
  paint.color
}

// The belly and the neck.
fn Mold.trunk(self, at: Vec2) -> F32 {
  melt(@belly.distance(at), stroke(at, @belly.to, @head.from, 3.2), 2)
}

fn Mold.silhouette(self, at: Vec2) -> F32 {
  front = min(min(@trunk(at), @shell.distance(at)), @head.distance(at))
  min(front, min(@tail.distance(at), @club.distance(at)))
}

fn paint_leg(edit paint: Paint, at: Vec2, leg: Limb, color: Rgb, light: Vec2) {
  paint.ink(leg.distance(at), glossy(color, leg.slope(at) * 0.8, light))
  toe = at - leg.to - vec2(0.5, 2.2)
  nails = vec2(toe.x - clamp(round(toe.x / 1.4), -1, 1) * 1.4, toe.y * 0.8).length() - 0.6
  paint.fill(max(nails, leg.distance(at) + 0.2), cream, 0.8)
}

fn Mold.paint_tail(self, edit paint: Paint, at: Vec2, skin: Rgb, armor: Rgb, light: Vec2) {
  tail = taper(at, @tail.from, @tail.to, @tail.radius + 1.3, @tail.radius - 0.7)
  paint.ink(tail, glossy(skin, @tail.slope(at) * 0.7, light))
  rings = (at.x - round(at.x / 3) * 3).abs() - 0.45
  paint.fill(max(rings, tail + 0.2), armor * 0.5, 0.7)

  paint.ink(@club.distance(at), glossy(armor * 0.8, @club.slope(at), light))
  seam = (at.y - @club.from.y).abs() - 0.3
  paint.fill(max(seam, @club.distance(at)), armor * 0.2, 0.8)
}

fn Mold.paint_armor(self, edit paint: Paint, at: Vec2, color: Rgb, light: Vec2) {
  // The dome is a little lower than the outline, and the spikes make up the difference.
  dome = melt(@shell.distance(at) + 1.9, @belly.distance(at) + 0.2, 4)
  center = vec2(@shell.middle().x, @belly.from.y + 1.2)
  from_center = at - center
  around = from_center.x.atan2(1e-4 - from_center.y) / 0.42
  spikes = (dome - 2.7) * 0.55 + (around - clamp(round(around), -3, 3)).abs() * 4
  paint.ink(max(spikes, from_center.y), cream * (0.8 - (around - round(around)) * 0.6))

  plate = max(dome, from_center.y)
  reach = vec2(
    (@belly.to.x - @belly.from.x) / 2 + @belly.radius + 2,
    center.y - @shell.from.y + @shell.radius,
  )
  slope = from_center / reach
  paint.ink(plate, glossy(color * 0.55, slope, light))
  scute = from_nearest_scute(from_center)
  paint.fill(
    max(scute.length() - 1.75, plate + 0.7),
    glossy(color, slope * 0.7 + scute * 0.28, light),
  )

  stud = vec2(from_center.x - clamp(round(from_center.x / 4.6), -2, 2) * 4.6, from_center.y)
  paint.ink(
    taper(stud, vec2(0.4, -0.4), vec2(-1.0, 1.7), 1.4, 0.3),
    glossy(cream, stud * 0.35, light),
  )
}

// The armor's plates lie in staggered rows.
fn from_nearest_scute(at: Vec2) -> Vec2 {
  row = round(at.y / 3.6)
  x = at.x + row * 2.1
  vec2(x - round(x / 4.2) * 4.2, at.y - row * 3.6)
}

fn Mold.paint_head(self, edit paint: Paint, at: Vec2, skin: Rgb, armor: Rgb, light: Vec2) {
  crown = @head.from - vec2(0.5, @head.radius * 0.6)
  paint.ink(taper(at, crown, crown - vec2(3.4, 3.2), 1.7, 0.25), cream * 0.85)
  paint.ink(@head.distance(at), glossy(skin, @head.slope(at) * 0.85, light))
  cap = max(@head.distance(at) + 0.2, (@head.slope(at).y + 0.5) * @head.radius)
  paint.fill(cap, glossy(armor * 0.75, @head.slope(at) * 0.85, light))
}

// The eye is a googly one, so its pupil rolls toward whichever way is `down`.
fn Mold.paint_face(self, edit paint: Paint, at: Vec2, down: Vec2) {
  size = @head.radius
  eye = @head.from.mix(@head.to, 0.3) - vec2(0, size * 0.28)
  paint.ink((at - eye).length() - size * 0.56, white)
  paint.fill((at - eye - (down + vec2(0.7, 0)) * (size * 0.15)).length() - size * 0.29, charcoal)

  cheek = at - @head.to - vec2(0.3, -0.85) * size
  smile = max((cheek.length() - size * 1.3).abs() - 0.25, size * 0.95 - cheek.y)
  paint.fill(max(smile, @head.distance(at)), charcoal, 0.85)
  paint.fill((at - @head.to - vec2(0.55, -0.2) * size).length() - 0.45, charcoal, 0.85)
}
