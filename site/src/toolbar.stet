// The controls under the picture, and the keys that do the same.
import icons { Icon }
import widgets/menus
import widgets/shortcuts { Command }
import ./bench
import ./dialogs
import ./game
import ./hand
import ./history
import ./orders { order_for }
import ./press
import ./report { trial_size }
import ./setup { Feed }
import ./stage { ZoomButtons }
import ./track { Kind }
import ./trial_runner

pub type Action =
  | pick_up(Kind)
  | add
  | select_next
  | move(Int)
  | resize(Int)
  | remove
  | step_feed(Int)
  | run_trial
  | cancel_trial
  | open_log
  | undo
  | flick
  | pause
  | hurry

pub const commands: List<Command<Action>> = [
  Command { id: :pick_up(:ledge), label: "Cut ledges", keys: "1" },
  Command { id: :pick_up(:notch), label: "Cut notches", keys: "2" },
  Command { id: :pick_up(:wiper), label: "Hang wipers", keys: "3" },
  Command { id: :add, label: "Fit one without the pointer", keys: "n" },
  Command { id: :select_next, label: "Choose the next obstacle", keys: "c" },
  Command { id: :move(-8), label: "Move it left", keys: "a" },
  Command { id: :move(8), label: "Move it right", keys: "d" },
  Command { id: :move(-1), label: "Nudge it left", keys: "shift+a" },
  Command { id: :move(1), label: "Nudge it right", keys: "shift+d" },
  Command { id: :resize(1), label: "Make it larger", keys: "w" },
  Command { id: :resize(-1), label: "Make it smaller", keys: "s" },
  Command { id: :remove, label: "Remove it", keys: "x" },
  Command { id: :step_feed(1), label: "Feed more slowly", keys: "g" },
  Command { id: :step_feed(-1), label: "Feed faster", keys: "shift+g" },
  Command { id: :run_trial, label: "Run a trial", keys: "r" },
  Command { id: :cancel_trial, label: "Cancel the trial", keys: "shift+r" },
  Command { id: :open_log, label: "Open the log", keys: "l" },
  Command { id: :undo, label: "Undo", keys: "mod+z" },
  Command { id: :flick, label: "Flick the leading toy", keys: "t" },
  Command { id: :pause, label: "Pause", keys: "p" },
  Command { id: :hurry, label: "Fast forward", keys: "f" },
]

pub fn perform(chosen: Action) {
  match chosen {
    :pick_up(tool) => hand.pick_up(tool)
    :add => bench.add()
    :select_next => bench.select_next()
    :move(along) => bench.adjust(along: along)
    :resize(size) => bench.adjust(size: size)
    :remove => bench.remove_selected()
    :step_feed(steps) => bench.set_feed(game.setup.feed.stepped(steps))
    :run_trial => trial_runner.run(game.breed, game.setup)
    :cancel_trial => trial_runner.cancel()
    :open_log => dialogs.open_log()
    :undo => bench.undo_last()
    :flick => bench.flick_leader()
    :pause => game.toggle_pause()
    :hurry => game.toggle_hurry()
  }
}

table directions(tool: Kind) -> Str {
  :ledge => "Drag down through the track to cut a step. Some poses somersault off it."
  :notch => "Drag along the track to cut a gap. Toys that overbalance drop through it."
  :wiper => "Press above the track to hang a blade. It sweeps off any toy that touches it."
}

// The track's profile where it has this obstacle, as an SVG path.
table profile(kind: Kind) -> Literal {
  :ledge => "M2 7h10v11h10"
  :notch => "M2 10h6v5 M16 15v-5h6"
  :wiper => "M2 20h20 M12 3v10 M8 3h8"
}

pub view Toolbar() {
  <footer>
    <ZoomButtons/>
    <div class="segmented" role="group" aria-label="Tool">
      for kind in Kind.all {
        <button aria-pressed={hand.tool == kind} on.click={hand.pick_up(kind)}>
          <svg class="profile kind-{kind.name}" viewBox="0 0 24 24" aria-hidden="true">
            <path d={profile(kind)}/>
          </svg>
          {kind.title}
        </button>
      }
    </div>
    <Adjuster/>
    <div class="row controls">
      <FeedPicker/>
      // It isn't `disabled`, which would lose a keyboard's place.
      <button
        data-tip="Try this setup on {trial_size} toys"
        aria-disabled={trial_runner.progress is not none}
        on.click={perform(:run_trial)}
      >
        "Trial"
      </button>
      <button class="ghost" on.click={dialogs.open_log()}>"Log"</button>
      <TrialProgress/>
      <button
        class="ghost icon end"
        aria-label="Undo"
        data-tip="Undo"
        disabled={not history.can_undo}
        on.click={bench.undo_last()}
      >
        <Icon name={icons.undo_2}/>
      </button>
      <button
        class="ghost icon"
        aria-label="Pause"
        data-tip="Pause"
        aria-pressed={game.is_paused}
        on.click={game.toggle_pause()}
      >
        <Icon name={icons.pause}/>
      </button>
      <button
        class="ghost icon"
        aria-label="Fast forward"
        data-tip="Fast forward"
        aria-pressed={game.is_hurried}
        on.click={game.toggle_hurry()}
      >
        <Icon name={icons.fast_forward}/>
      </button>
      <button data-tip="Ship what's on the shelf, and restart the clock" on.click={game.ship_now()}>
        "New batch"
      </button>
    </div>
  </footer>
}

// It's a menu, since a select would keep the game's keys for itself, for as long as it had the
// focus.
view FeedPicker() {
  <menus.Menu class="feed" popup_label="Feed" data-tip="The least time from one toy to the next">
    view label() { "Feed: {game.setup.feed.label}" }
    for feed in Feed.all {
      <menus.RadioItem checked={game.setup.feed == feed} on.click={bench.set_feed(feed)}>
        {feed.label}
      </menus.RadioItem>
    }
  </menus.Menu>
}

view TrialProgress() {
  progress = trial_runner.progress else return

  <div class="trial">
    "Trying {order_for(progress.breed).title}"
    <progress aria-label="Trial's progress" max={trial_size} value={progress.toys}></progress>
    <button class="small" on.click={trial_runner.cancel()}>"Cancel"</button>
  </div>
}

// With no pointer down on it, the slider is being moved by a key.
fn follow_slider(size: Int) {
  if press.is_slider_down { return press.resize_by_slider(size) }
  bench.adjust(size: size - (game.selected?.size else size))
}

view Adjuster() {
  <div class="adjuster">
    if game.selected is some(obstacle) {
      kind = obstacle.kind
      <label>
        {kind.measure}
        <input
          type="range"
          min={kind.smallest}
          max={kind.largest}
          value={obstacle.size}
          on.pointerdown={press.land_on_slider(event)}
          on.input={follow_slider(value)}
          key={kind}
        />
      </label>
      <output>"{obstacle.size} mm"</output>
      <button class="ghost" on.click={bench.remove_selected()}>
        <Icon name={icons.trash_2}/>"Remove"
      </button>
    } else {
      <p>{directions(hand.tool)}</p>
    }
  </div>
}
