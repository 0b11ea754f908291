// The page: a scoreboard, the picture of the factory, and the player's tools.
import widgets/shortcuts
import widgets/toasts
import widgets/tooltips
import ./card_board { CardBoard }
import ./help { Help }
import ./scoreboard { BreedPicker, Scoreboard }
import ./second_click
import ./stage { Stage }
import ./toolbar { Toolbar, commands, perform }
import ./trial_log

var shows_help = false
var keys = shortcuts.Listener()

view Page() {
  <main
    class="dark"
    on.mount={second_click.listen()}
    on.keydown={if @keys.press(event, commands) is some(chosen) { perform(chosen) }}
  >
    <header>
      <h1>"Right Side " <span>"Up"</span></h1>
      <button class="ghost" on.click={@shows_help = true}>"Help"</button>
      <BreedPicker/>
      <div class="scoreboard"><Scoreboard/></div>
    </header>
    <Stage/>
    <CardBoard/>
    <Toolbar/>
    if @shows_help { <Help on.close={@shows_help = false}/> }
    <trial_log.Dialogs/>
    <toasts.ToastList/>
    <tooltips.Tooltips/>
  </main>
}
