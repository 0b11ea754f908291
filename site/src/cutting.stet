// How a drag of the pointer cuts the track, or moves or resizes what's already on it.
import ./cards
import ./deck
import ./geometry { Rect, Vec }
import ./track { Kind, Obstacle, Track, first_site, last_site }

// The part of the picture in which a press works on the track.
const work_area = Rect {
  left: F64(first_site) - 44.0,
  top: 204.0,
  right: F64(last_site) + 56.0,
  bottom: 346.0,
}

// A press this near an obstacle takes hold of it.
const reach = 24.0

// A pointer that moves less than this has only clicked.
const click_slack = 3.0

pub type Grip = cutting | moving | resizing

// A drag that began at `from`, when the obstacle was as it's given here.
pub data Drag { grip: Grip, id: Int, obstacle: Obstacle, from: Vec }

// The drag that a press here would begin, with this tool in hand.
pub fn Drag.at(point: Vec, tool: Kind, track: Track) -> Drag? {
  for id, obstacle in track.obstacles {
    if cards.bounds(obstacle).has(point) {
      return Drag { grip: :moving, id, obstacle, from: point }
    }

    if work_area.has(point) and (point.x - F64(obstacle.at)).abs() < reach {
      return Drag { grip: :resizing, id, obstacle, from: point }
    }
  }

  if not work_area.has(point) { return none }
  obstacle = Obstacle(tool, whole(point.x), tool.usual)
  Drag { grip: :cutting, id: track.unused_id(), obstacle, from: point }
}

// The track once the pointer has come to `to`, or none if there's no room for the obstacle.
pub fn Drag.applied(self, to: Vec, take track: Track) -> Track? {
  if track.fit_near(@id, @wanted(to, track)) { track } else { none }
}

fn Drag.wanted(self, to: Vec, track: Track) -> Obstacle {
  (moved, kind) = (to - @from, @obstacle.kind)
  match @grip {
    :cutting => if moved.length() < click_slack { @obstacle } else { @cut(to, track) }
    :moving => Obstacle(kind, @obstacle.at + whole(moved.x), @obstacle.size)
    :resizing => Obstacle(kind, @obstacle.at, @obstacle.size + whole(@growth(moved)))
  }
}

// A new ledge goes down to the pointer, and so does a new wiper. A new notch spans the drag.
fn Drag.cut(self, to: Vec, track: Track) -> Obstacle {
  depth = whole(to.y - deck.level_at(track, F64(@obstacle.at)))
  match @obstacle.kind {
    :ledge => Obstacle(:ledge, @obstacle.at, depth)
    :wiper => Obstacle(:wiper, @obstacle.at, -depth)
    :notch => Obstacle(:notch, whole((@from.x + to.x) / 2.0), whole((to.x - @from.x).abs()))
  }
}

// A notch is pulled open by either lip, and the other lip moves to match.
fn Drag.growth(self, moved: Vec) -> F64 {
  match @obstacle.kind {
    :ledge => moved.y
    :wiper => -moved.y
    :notch => moved.x * if @from.x < F64(@obstacle.at) { -2.0 } else { 2.0 }
  }
}

fn whole(millimeters: F64) -> Int { millimeters.round().to_int_clamped(-9999, 9999) }
