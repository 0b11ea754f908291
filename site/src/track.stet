// What the player has fitted to the track. It's all in whole millimeters.
import json { Json }

pub const first_site = 268
pub const last_site = 660

// Obstacles stand at least this far apart, so that a toy has settled from one before the next.
pub const spacing = 96

// Ledges can lower the track by this much in all. Any more, and it would foul the return belt.
pub const most_drop = 80

// An obstacle's size is a ledge's drop, a notch's width, or the clearance under a wiper.
pub table Kind | title: Str | measure: Str | smallest: Int | usual: Int | largest: Int {
  ledge        | "Ledge"    | "Drop"       | 6             | 16         | 48
  notch        | "Notch"    | "Width"      | 10            | 22         | 36
  wiper        | "Wiper"    | "Clearance"  | 12            | 30         | 40
}

pub data Obstacle { kind: Kind, at: Int, size: Int }
  where first_site <= at <= last_site and kind.smallest <= size <= kind.largest

pub Kind is Json
pub Obstacle is Json

// The nearest obstacle to the one that's asked for.
pub fn Obstacle.new(kind: Kind, at: Int, size: Int) -> Obstacle {
  Obstacle {
    kind,
    at: at.clamp(first_site, last_site),
    size: size.clamp(kind.smallest, kind.largest),
  }
}

pub fn Obstacle.drop(self) -> Int {
  if @kind == :ledge { @size } else { 0 }
}

// Each obstacle has an id, which it keeps when it's moved or resized.
pub type Track { pub readonly obstacles: Map<Int, Obstacle> = Map() }
  claim every id, obstacle in @obstacles {
    every other_id, other in @obstacles {
      id == other_id or (obstacle.at - other.at).abs() >= spacing
    }
  }
  claim @obstacles.values().sum(obstacle => obstacle.drop()) <= most_drop

// This doesn't go by `drop` or `most_drop`, so as to check them.
pub proof fn ledges_clear_the_belt(track: Track) {
  claim track.obstacles.values().sum(fitted => if fitted.kind == :ledge { fitted.size } else { 0 })
    <= 80
}

// A track with each of these obstacles that fits.
pub fn Track.new(obstacles: [Obstacle]) -> Track {
  var track = Track {}
  for id, obstacle in obstacles { _ = track.fit(id, obstacle) }
  track
}

// Fits an obstacle, in place of any that has its id. Returns false if there's no room for it.
pub fn Track.fit(edit self, id: Int, obstacle: Obstacle) -> Bool {
  claim if result { @obstacles.get(id) == obstacle } else { identical(self, old self) }
  claim every other_id, other in old @obstacles {
    other_id == id or @obstacles.get(other_id) == other
  }

  claim if old @obstacles.is_empty() { result }

  // It's only refused if it would break one of the track's two limits.
  spec is_clear = every other_id, other in old @obstacles {
    other_id == id or (other.at - obstacle.at).abs() >= 96
  }

  spec replaced_drop = (old @obstacles).get(id)?.drop() else 0
  spec others_drop = (old @obstacles).values().sum(other => other.drop()) - replaced_drop
  claim result == (is_clear and others_drop + obstacle.drop() <= 80)

  if not @has_room(id, obstacle.at) or obstacle.drop() > @drop_left_for(id) { return false }
  @obstacles[id] = obstacle
  true
}

// Fits it at the nearest place that has room, and with less of a drop if that's all there is.
pub fn Track.fit_near(edit self, id: Int, wanted: Obstacle) -> Bool {
  sites = List.filled_by(last_site - first_site + 1, i => first_site + i)
  at = sites.filter(site => @has_room(id, site)).min_by(site => (site - wanted.at).abs())
    else return false
  excess = max(wanted.drop() - @drop_left_for(id), 0)
  @fit(id, Obstacle(wanted.kind, at, wanted.size - excess))
}

fn Track.has_room(self, id: Int, at: Int) -> Bool {
  @obstacles.all((other_id, other) => other_id == id or (other.at - at).abs() >= spacing)
}

pub fn Track.remove(edit self, id: Int) { _ = @obstacles.swap_remove(id) }

// The most that this obstacle could drop, with the others as they are.
fn Track.drop_left_for(self, id: Int) -> Int {
  own = @obstacles.get(id)?.drop() else 0
  most_drop - @obstacles.values().sum(obstacle => obstacle.drop()) + own
}

pub fn Track.unused_id(self) -> Int { (@obstacles.keys().max() else -1) + 1 }

// The obstacles, in the order that a toy meets them.
pub fn Track.in_order(self) -> List<Obstacle> {
  @obstacles.values().sorted_by(obstacle => obstacle.at)
}
