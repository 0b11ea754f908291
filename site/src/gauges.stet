// Each obstacle keeps count of the poses that came to it, and of what became of them.
import ./body { Body, Pose }
import ./setup { Feed }
import ./track { Obstacle, Track, spacing }

// A toy's pose is noted this far before an obstacle, just before its nose could touch it. It's
// noted again where the next obstacle's count could begin, or later if it hasn't yet landed.
const approach = 38.0
const runout = F64(spacing) - approach

// A toy that's `flipped` got past, but the other way up.
pub table Outcome | sign: Str {
  passed          | "✓"
  flipped         | "↻"
  fell            | "✕"
}

pub data Reading { pose: Pose, outcome: Outcome, time: F64 }

pub type Gauge { counts: Map<(Pose, Outcome), Int> = Map(), pub readonly latest: Reading? = none }

pub fn Gauge.new() -> Gauge { Gauge {} }

pub fn Gauge.count(self, pose: Pose, outcome: Outcome) -> Int {
  @counts.get((pose, outcome)) else 0
}

// A toy that's partway past an obstacle, and the pose that it came in.
type Visit { obstacle: Obstacle, feed: Feed, pose: Pose }

// A count belongs to one kind and size of obstacle, in one place, at one feed. So a changed
// obstacle has a card of its own, and one that's put back as it was has its old card again.
// `fed_at` has the feed at which the wheel last took each toy.
pub type Gauges {
  cards: Map<(Obstacle, Feed), Gauge> = Map(),
  visits: Map<Int, Visit> = Map(),
  fed_at: Map<Int, Feed> = Map(),
}

pub fn Gauges.new() -> Gauges { Gauges {} }

pub fn Gauges.of(self, obstacle: Obstacle, feed: Feed) -> Gauge {
  @cards.get((obstacle, feed)) else Gauge {}
}

pub spec fn Gauges.has_cards_of(self, other: Gauges) -> Bool { identical(@cards, other.cards) }

// The obstacle that a toy is partway past, whose card would count it if it fell now.
pub fn Gauges.obstacle_met_by(self, toy: Int) -> Obstacle? { @visits.get(toy)?.obstacle }

pub fn Gauges.note_fed(edit self, toy: Int, feed: Feed) { @fed_at[toy] = feed }

// What the gauges knew of one toy at some moment.
pub type Bookmark { visit: Visit?, fed_at: Feed? }

pub fn Gauges.bookmark(self, toy: Int) -> Bookmark {
  Bookmark { visit: @visits.get(toy), fed_at: @fed_at.get(toy) }
}

// The toy is back where it was at the bookmark. What it was partway past until now isn't counted.
pub fn Gauges.resume(edit self, toy: Int, bookmark: Bookmark) {
  @excuse(toy)
  if bookmark.visit is some(visit) { @visits[toy] = visit }
  if bookmark.fed_at is some(feed) { @note_fed(toy, feed) }
}

// No card will count what becomes of the toy at the obstacle that it's partway past.
pub fn Gauges.excuse(edit self, toy: Int) { _ = @visits.swap_remove(toy) }

// Call this at every step, for each toy on the track. `last_x` is where it was before the step.
pub fn Gauges.follow(
  edit self,
  toy: Int,
  body: Body,
  last_x: F64,
  track: Track,
  feed: Feed,
  time: F64,
) {
  // A toy isn't counted if the obstacle has changed with it partway past.
  @visits.retain((_, visit) => track.obstacles.any((_, obstacle) => obstacle == visit.obstacle))

  // Nor is it if the toy was spaced from its neighbors by another feed.
  if @fed_at.get(toy) is some(earlier) and earlier != feed { return @excuse(toy) }

  next = approached_by(body, last_x, track)
  if @visits.get(toy) is some(visit) {
    if body.at.x < F64(visit.obstacle.at) + runout { return }
    if is_tumbling(body) and next is none { return }
    @note_past(toy, body, time)
  }

  if next is some(obstacle) { @visits[toy] = Visit { obstacle, feed, pose: body.pose() } }
}

// A toy that's already inside, as when an obstacle is put down on it, isn't counted.
fn approached_by(body: Body, last_x: F64, track: Track) -> Obstacle? {
  for _, obstacle in track.obstacles {
    if last_x < F64(obstacle.at) - approach <= body.at.x { return obstacle }
  }

  none
}

// Such a toy could still come down either way up.
fn is_tumbling(body: Body) -> Bool { body.angle.cos().abs() < 0.7 or body.spin.abs() > 4.0 }

pub fn Gauges.note_past(edit self, toy: Int, body: Body, time: F64) {
  came_as = @visits.get(toy)?.pose
  @end_visit(toy, if came_as == body.pose() { :passed } else { :flipped }, time)
}

pub fn Gauges.note_fall(edit self, toy: Int, time: F64) { @end_visit(toy, :fell, time) }

fn Gauges.end_visit(edit self, toy: Int, outcome: Outcome, time: F64) {
  // A visit is counted once, on its own obstacle's card and in the row of the pose that it came in.
  claim not @visits.has(toy)
  claim every obstacle: Obstacle {
    every feed: Feed {
      every pose: Pose {
        every column: Outcome {
          is_its_row = (old @visits).get(toy) == Visit { obstacle, feed, pose }
          added = if is_its_row and column == outcome { 1 } else { 0 }
          @of(obstacle, feed).count(pose, column)
            == (old self).of(obstacle, feed).count(pose, column) + added
        }
      }
    }
  }

  visit = @visits.swap_remove(toy) else return
  edit gauge = @cards.get_or_insert((visit.obstacle, visit.feed), Gauge {})
  gauge.counts.get_or_insert((visit.pose, outcome), 0) += 1
  gauge.latest = Reading { pose: visit.pose, outcome, time }
}
