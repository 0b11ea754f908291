// The page: a scoreboard, the picture of the factory, and the player's tools.
import widgets/shortcuts
import widgets/toasts
import widgets/tooltips
import ./scoreboard { Scoreboard }
import ./stage { Stage }
import ./toolbar { Toolbar, commands, perform }

var keys = shortcuts.Listener()

view Page() {
  <main
    class="dark"
    on.keydown={if @keys.press(event, commands) is some(chosen) { perform(chosen) }}
  >
    <header>
      <h1>"Right Side " <span>"Up"</span></h1>
      <Scoreboard/>
    </header>
    <Stage/>
    <Toolbar/>
    <toasts.ToastList/>
    <tooltips.Tooltips/>
  </main>
}
