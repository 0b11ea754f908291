// The layout of the card that hangs over each obstacle. It has a row for each pose, with a bar
// that's divided among the outcomes. The GPU draws the cards, and the page writes on them.
import ./body { Pose }
import ./gauges { Gauge, Outcome }
import ./geometry { Rect, Vec, vec }
import ./track { Obstacle }

pub const top = 121.0
pub const title_height = 14.0
pub const row_height = 16.5
const width = 92.0
const bar_width = 52.0

// Even the rarest outcome has room for its count.
const narrowest_bar = 16.0

pub fn bounds(obstacle: Obstacle) -> Rect {
  height = title_height + 4.0 * row_height + 2.0
  Rect.around(vec(F64(obstacle.at), top + height / 2.0), vec(width, height))
}

// The y of the middle of a pose's row.
pub fn row_of(pose: Pose) -> F64 {
  top + title_height + 1.0 + (F64(Int(pose)) + 0.5) * row_height
}

// The middle of what heads a pose's row.
pub fn heading_of(obstacle: Obstacle, pose: Pose) -> Vec {
  vec(bounds(obstacle).left + 19.0, row_of(pose))
}

// The lines that name a pose. Marching has a picture instead, but the others look alike that small.
pub table caption(pose: Pose) -> List<Text> {
  :marching        => []
  :backward        => ["Backward"]
  :back_head_first => ["On back,", "head first"]
  :back_tail_first => ["On back,", "tail first"]
}

pub data Bar { outcome: Outcome, bounds: Rect, words: Text }

pub fn bars(obstacle: Obstacle, gauge: Gauge, pose: Pose) -> List<Bar> {
  seen = Outcome.all.filter(outcome => gauge.count(pose, outcome) > 0)
  total = seen.sum(outcome => gauge.count(pose, outcome))
  to_share = bar_width - F64(seen.size) * narrowest_bar
  var row = List<Bar>(), left = bounds(obstacle).right - 3.0 - bar_width
  for outcome in seen {
    count = gauge.count(pose, outcome)
    right = left + narrowest_bar + to_share * F64(count) / F64(total)
    row.push(Bar {
      outcome,
      bounds: Rect { left, right, top: row_of(pose) - 6.0, bottom: row_of(pose) + 6.0 },
      words: if seen.size == 1 { "{count} {outcome.name}" } else { "{count}{outcome.sign}" },
    })

    left = right
  }

  row
}
