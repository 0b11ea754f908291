// The workshop: a brick wall, a wide window and a wooden floor.
import graphics { RenderPass }
import shading { Rgb, Vec2, floor, modulo, noise, smoothstep, srgb, vec2 }
import ./machine
import ./paint { Paint, rounded_box }
import ./valley { Valley }

const brick = srgb(0x2a4a57)
const boards = srgb(0x63402a)
const window_frame = srgb(0x14242c)

const window_center = Vec2 { x: 510, y: 232 }
const window_half_size = Vec2 { x: 276, y: 104 }

pub fn draw(edit pass: RenderPass, time: F64, pixel_size: F32) {
  valley = Valley(time)
  pass.fill(pixel => color_at(pixel.position_2d(), valley, pixel_size))
}

fn color_at(at: Vec2, valley: Valley, pixel_size: F32) -> Rgb {
  from_window = rounded_box(at - window_center, window_half_size, 14)
  var paint = Paint(pixel_size)
  if from_window < 0 {
    paint.wash(valley.color_at(at, pixel_size), 1)
  } else {
    vignette = 0.35 + smoothstep(620, 60, (at - vec2(340, 170)).length()) * 0.8
    light = vignette * (0.7 + valley.daylight * 0.3)
    paint.wash(bricks(at) * light, 1)
    paint.shadow(F32(machine.floor) - 3 - at.y, 0.5)
    paint.fill(F32(machine.floor) - at.y, floorboards(at) * light)
  }

  paint.fill(from_window.abs() - 3, window_frame)
  paint.color.rgb()
}

fn bricks(at: Vec2) -> Rgb { brick * staggered(at, vec2(34, 14)) }

fn floorboards(at: Vec2) -> Rgb {
  boards * staggered(at, vec2(170, 12)) * (0.75 + noise(at * vec2(0.03, 0.8)) * 0.4)
}

// The shade of a wall of blocks of this size, which vary a little and have dark joints.
fn staggered(at: Vec2, size: Vec2) -> F32 {
  along = at / size + vec2(floor(at.y / size.y) * 0.5, 0)
  block = along.map(floor)
  joint = rounded_box((along - block - 0.5) * size, size / 2, 2)
  (0.85 + noise(block * 7.3) * 0.3) * (1 - smoothstep(-1.2, -0.3, joint) * 0.3)
}
