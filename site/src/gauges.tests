import ./cards
import ./geometry { vec }
import ./track { Obstacle }

// Slides toy 0 from one x to another, in a pose.
fn slide(edit gauges: Gauges, track: Track, pose: Pose, from: Int, to: Int) {
  for x in from..to {
    gauges.follow(0, Body.posed(pose, vec(F64(x), 0.0)), F64(x - 1), track, 0.0)
  }
}

test "neighbors each count a toy once, by the pose that it came in" {
  track = Track([Obstacle(:ledge, 300, 30), Obstacle(:notch, 396, 20), Obstacle(:wiper, 492, 20)])
  var gauges = Gauges()
  slide(edit gauges, track, :back_tail_first, 100, 310)
  slide(edit gauges, track, :marching, 310, 470)
  gauges.note_fall(0, 0.0)
  gauges.note_fall(0, 0.0)
  expect gauges.of(0).count(:back_tail_first, :flipped) == 1
  expect gauges.of(1).count(:marching, :passed) == 1
  expect gauges.of(2).count(:marching, :fell) == 1
  expect [0, 1, 2].all(id => gauges.of(id).counts.size == 1)
}

test "a row's bar is shared among its outcomes" {
  notch = Obstacle(:notch, 300, 20)
  var gauges = Gauges()
  for reach in [400, 400, 300, 400] {
    slide(edit gauges, Track([notch]), :backward, 100, reach)
    gauges.note_fall(0, 0.0)
  }

  bars = cards.bars(notch, gauges.of(0), :backward)
  expect bars.map(bar => bar.words) == ["3✓", "1✕"]
  expect bars.map(bar => (bar.bounds.left, bar.bounds.right)) == [(291.0, 322.0), (322.0, 343.0)]
  expect cards.bars(notch, gauges.of(0), :marching).is_empty()
}
