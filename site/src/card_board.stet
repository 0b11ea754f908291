// The cards again, in the room under the picture on an upright screen, where its own are too small
// to read. They stand side by side, and share one column of poses so that five fit a phone.
import ./body { Pose }
import ./game
import ./gauges { Gauge, Outcome }
import ./track { Obstacle }

// A screen reader has the same figures from the picture's lettering.
pub view CardBoard() {
  live obstacles = game.factory.track.in_order()
  live gauges = game.factory.gauges

  <div class="board" aria-hidden="true">
    if @obstacles.is_empty() {
      <p class="muted">"Tap the track to fit an obstacle. Its card will show here."</p>
    } else {
      <div class="poses">
        <div class="legend">
          for outcome in Outcome.all { <div>"{outcome.sign} {outcome.name}"</div> }
        </div>
        for pose in Pose.all { <div>{pose.label}</div> }
      </div>
      for obstacle in @obstacles key obstacle.at {
        <LargeCard obstacle={obstacle} gauge={@gauges.of(obstacle, game.setup.feed)}/>
      }
    }
  </div>
}

view LargeCard(obstacle: Obstacle, gauge: Gauge) {
  <div class="large-card">
    <div class="label kind-{obstacle.kind.name}">
      <span>"{obstacle.kind.title} "</span>
      <span>"{obstacle.size} mm"</span>
    </div>
    for pose in Pose.all {
      <div class="bars">
        for outcome in Outcome.all {
          count = gauge.count(pose, outcome)
          if count > 0 {
            <span class="outcome-{outcome.name}" style.flex-grow={count}>
              "{count}{outcome.sign}"
            </span>
          }
        }
      </div>
    }
  </div>
}
