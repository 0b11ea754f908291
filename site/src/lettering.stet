// The words in the picture. They're in an SVG that lies over the canvas and shares its units, so
// they're sharp at any size, and a screen reader can read them.
import math { pi }
import ./body { Pose }
import ./cards
import ./draw/blueprint
import ./draw/inspector { readout }
import ./game
import ./gauges { Gauge }
import ./geometry { Rect }
import ./hand
import ./ledger { Boxed }
import ./track { Obstacle }

pub view Lettering(shown: Rect) {
  live obstacles = game.factory.track.obstacles
  live gauges = game.factory.gauges
  live feed = game.factory.feed
  live verdict = game.factory.ledger.boxes.last().map(boxed => describe(boxed)) else "exit angle"

  <svg class="lettering" viewBox="{shown.left} {shown.top} {shown.size().x} {shown.size().y}">
    for id, obstacle in @obstacles key id {
      <Card obstacle={obstacle} gauge={@gauges.of(obstacle, @feed)}/>
    }
    for id, obstacle in @obstacles key id { <Captions obstacle={obstacle}/> }
    <text class="chalk" x={blueprint.center.x} y={blueprint.center.y - 33.0}>
      "Ship this way →"
    </text>
    <text class="chalk small" x={blueprint.center.x} y={blueprint.center.y + 38.0}>
      "center of mass"
    </text>
    if game.is_untouched and hand.tool == :notch {
      <g class="cue">
        <path d="M560 268l7 8h64v30h-142v-30h64z"/>
        <text x="560" y="285">"Backward toys still get through."</text>
        <text x="560" y="297">"Click here to cut a notch."</text>
      </g>
    }
    <text class="readout" x={readout.x} y={readout.y}>{@verdict}</text>
  </svg>
}

view Card(obstacle: Obstacle, gauge: Gauge) {
  <g class="gauge">
    <text class="title" x={obstacle.at} y={cards.top + cards.title_height / 2.0}>
      "{obstacle.kind.title} {obstacle.size} mm"
    </text>
    for pose in Pose.all {
      <g role="group" aria-label={pose.label}>
        for bar in cards.bars(obstacle, gauge, pose) key bar.outcome {
          <text class="count" x={bar.bounds.center().x} y={bar.bounds.center().y}>{bar.words}</text>
        }
      </g>
    }
  </g>
}

// A screen reader has the poses from the card's own rows.
view Captions(obstacle: Obstacle) {
  <g class="captions" aria-hidden="true">
    for pose in Pose.all {
      (at, lines) = (cards.heading_of(obstacle, pose), cards.caption(pose))
      for i, line in lines key i {
        <text x={at.x} y={at.y + (F64(i) - F64(lines.size - 1) / 2.0) * 6.8}>{line}</text>
      }
    }
  </g>
}

fn describe(boxed: Boxed) -> Text {
  degrees = (boxed.angle.abs() * 180.0 / pi).to_fixed(0)
  if boxed.is_correct() { return "{degrees}° correct" }
  if boxed.angle.cos() < 0.0 { return "{degrees}° on its back" }
  if boxed.is_mirrored { "backward" } else { "{degrees}° tilted" }
}

expect describe(Boxed { toy: 0, angle: -0.05, is_mirrored: false }) == "3° correct"
expect describe(Boxed { toy: 0, angle: 0.35, is_mirrored: false }) == "20° tilted"
expect describe(Boxed { toy: 0, angle: 0.0, is_mirrored: true }) == "backward"
expect describe(Boxed { toy: 0, angle: -2.8, is_mirrored: true }) == "160° on its back"
