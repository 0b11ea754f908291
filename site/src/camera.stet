// Which part of the factory the canvas shows. That's all of it, until the player zooms in.
import extra/gestures { Motion }
import extra/zoomable/zoom { Extent, Zoom, point_at }
import ./geometry { Rect, Vec, vec }

const factory_size = Vec { x: 800.0, y: 432.0 }
pub const closest = 5.0

// `canvas` is the canvas's size, in the same pixels as a pointer's events.
pub data Camera { canvas: Vec = factory_size, zoom: Zoom = Zoom.new() }

fn Camera.extents(self) -> (Extent, Extent) {
  fitted = factory_size * min(@canvas.x / factory_size.x, @canvas.y / factory_size.y)
  (Extent(@canvas.x, fitted.x), Extent(@canvas.y, fitted.y))
}

// The place in the factory that's drawn at this pixel.
pub fn Camera.place_under(self, x: F64, y: F64) -> Vec {
  (across, down) = @extents()
  factory_size
    * vec(point_at(x, @zoom.x, @zoom.scale, across), point_at(y, @zoom.y, @zoom.scale, down))
}

pub fn Camera.shown(self) -> Rect {
  (low, high) = (@place_under(0.0, 0.0), @place_under(max(@canvas.x, 1.0), max(@canvas.y, 1.0)))
  Rect { left: low.x, top: low.y, right: high.x, bottom: high.y }
}

pub fn Camera.follow(edit self, motion: Motion) {
  (across, down) = @extents()
  @zoom.follow(motion, across, down, closest)
}

pub fn Camera.zoom_by(edit self, scale: F64) {
  @follow(Motion { x: @canvas.x / 2.0, y: @canvas.y / 2.0, scale })
}
