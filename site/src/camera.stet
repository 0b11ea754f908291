// Which part of the factory the window shows.
import ./geometry { Rect, Vec }

const factory_size = Vec { x: 800.0, y: 432.0 }

// The whole factory, in the middle of a canvas of this many pixels.
pub fn shown(canvas: Vec) -> Rect {
  millimeters_a_pixel = max(factory_size.x / canvas.x, factory_size.y / canvas.y)
  Rect.around(factory_size / 2.0, canvas * millimeters_a_pixel)
}
