// The dialog that explains the game, and gives a hint or a whole answer.
import widgets/dialog { Dialog }
import widgets/shortcuts
import ./bench
import ./game
import ./ledger { box_count, tolerance_degrees }
import ./orders { pass_mark }
import ./toolbar { commands }

pub view Help(on.close) {
  <Dialog aria-label="How to play" on.close={on.close()}>
    <div class="stack">
      <h2>"Fill {box_count} boxes, right side up"</h2>
      <p>
        "A toy is correct if it crosses the beam head first, within {tolerance_degrees.to_fixed(0)}° of level. "
        "Fit obstacles that get rid of the other three poses, or turn them over. "
        "Drag an obstacle to resize it, and its card to move it. Click a toy to flick it over. "
        "Toys that are riding back count as the hopper's."
      </p>
      <p>
        "★ {pass_mark} correct"
        <br/>
        "★★ all {box_count}"
        <br/>
        "★★★ all {box_count} within {game.order.par} seconds"
      </p>
      <details>
        <summary>"Ask the foreman"</summary>
        <p>{game.order.hint}</p>
        <button
          on.click={
            bench.fit_answer()
            on.close()
          }
        >
          "Fit the foreman's track"
        </button>
      </details>
      <details>
        <summary>"Keys"</summary>
        <shortcuts.Sheet commands={commands}/>
        <p>"Tab to the picture to zoom with + and -, and to look around with the arrows."</p>
      </details>
      <button class="primary" autofocus on.click={on.close()}>"Back to work"</button>
    </div>
  </Dialog>
}
