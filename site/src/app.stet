// The page: a scoreboard, the picture of the factory, and the player's tools.
import widgets/shortcuts
import widgets/toasts
import widgets/tooltips
import ./card_board { CardBoard }
import ./dialogs
import ./help { Help }
import ./log_dialogs { LogDialog, ReportDialog }
import ./press
import ./scoreboard { BreedPicker, Scoreboard }
import ./second_click
import ./stage { Stage }
import ./toolbar { Toolbar, commands, perform }

var keys = shortcuts.Listener()

view Page() {
  <main
    class="dark"
    on.mount={
      second_click.listen()
      press.listen()
    }
    on.keydown={if @keys.press(event, commands) is some(chosen) { perform(chosen) }}
  >
    <header>
      <h1>"Right Side " <span>"Up"</span></h1>
      <button class="ghost" on.click={dialogs.open_help()}>"Help"</button>
      <BreedPicker/>
      <div class="scoreboard"><Scoreboard/></div>
    </header>
    <Stage/>
    <CardBoard/>
    <Toolbar/>
    if dialogs.is_help_open { <Help on.close={dialogs.close_help()}/> }
    if dialogs.is_log_open { <LogDialog on.close={dialogs.close_log()}/> }
    if dialogs.opened_report is some(found) {
      <ReportDialog found={found} on.close={dialogs.close_report()}/>
    }
    <toasts.ToastList/>
    <tooltips.Tooltips/>
  </main>
}
