// The dialog that explains the game, and gives a hint or a whole answer.
import widgets/dialog { Dialog }
import widgets/shortcuts
import ./bench
import ./game
import ./ledger { box_count, tolerance_degrees }
import ./log_rules { most_lines }
import ./orders { pass_mark }
import ./report { toys_a_pose, trial_size }
import ./toolbar { commands }

pub view Help(on.close) {
  <Dialog aria-label="How to play" on.close={on.close()}>
    <div class="stack">
      // A dialog opens scrolled to whatever has the focus.
      <h2 tabindex="-1" autofocus on.keydown.enter.prevent={if not event.repeat { on.close() }}>
        "Fill {box_count} boxes, right side up"
      </h2>
      <p>
        "A toy is correct if it crosses the beam head first, within {tolerance_degrees.to_fixed(0)}° of level. "
        "Fit obstacles that get rid of the other three poses, or turn them over. "
        "Drag an obstacle to resize it, and its card to move it. Click a toy to flick it over. "
        "A flick on the track can be undone, until that toy is boxed or a new batch begins. "
        "Toys that are riding back count as the hopper's."
      </p>
      <p>
        "★ {pass_mark} correct"
        <br/>
        "★★ all {box_count}"
        <br/>
        "★★★ all {box_count} within {game.order.par} seconds"
      </p>
      <details>
        <summary>"The feed, trials and the log"</summary>
        <p>
          "The "
          <b>"feed"</b>
          " is the least time between the wheel's taking one toy and the next. "
          "At Full it doesn't wait, and toys may crowd each other. "
          "A track and its feed make a "
          <b>"setup"</b>
          ", and each feed has its own figures on the cards."
        </p>
        <p>
          "A "
          <b>"trial"</b>
          " tries your setup out of sight on {trial_size} toys, {toys_a_pose} in each pose, while you play on. "
          "Its report says what became of each pose, and gives the "
          <b>"rate"</b>
          ": correct toys a minute, by the factory's clock. "
          "Toys that no card would count, as when they jam in a queue, have fallen elsewhere. "
          "The same setup always gets the same report. You can cancel a trial, and it earns no stars."
        </p>
        <p>
          "Each breed's "
          <b>"log"</b>
          " keeps its last {most_lines} trials. A line opens its report, and “Fit this” brings back its setup. "
          "A trial is " <b>"clean"</b> " if it has a correct toy and no wrong one. "
          "The clean trial with the highest rate is the "
          <b>"record"</b>
          ", and on a tie the earlier stands. "
          "It stays at the top of the log, and shows by the breed's stars."
        </p>
      </details>
      <details>
        <summary>"Ask the foreman"</summary>
        <p>{game.order.hint}</p>
        <button
          on.click={
            bench.fit_answer()
            on.close()
          }
        >
          "Fit the foreman's track"
        </button>
      </details>
      <details>
        <summary>"Keys"</summary>
        <shortcuts.Sheet commands={commands}/>
        <p>"Tab to the picture to zoom with + and -, and to look around with the arrows."</p>
      </details>
      <button class="primary" on.click={on.close()}>"Back to work"</button>
    </div>
  </Dialog>
}
