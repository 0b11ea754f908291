// What Undo can take back: changes of setup, and flicks in their turn among them.
import extra/undo
import ./factory { Flick }
import ./setup { Setup }

// A change holds the setup as it was before.
pub type Step = change(Setup) | flick(Flick)

data Waiting { flick: Flick, changes_before: Int }

// Flicks are kept apart, so that no number of them can push a setup out of its history. `changes`
// counts those that have been made and not undone.
pub type Steps {
  setups: undo.History<Setup> = undo.History<Setup>.new(),
  changes: Int = 0,
  flicks: List<Waiting> = [],
}

pub fn Steps.new() -> Steps { Steps {} }

pub fn Steps.can_undo(self) -> Bool { @setups.can_undo() or not @flicks.is_empty() }

pub fn Steps.note_change(edit self, take before: Setup) {
  @setups.record(before)
  @changes += 1
}

pub fn Steps.note_flick(edit self, take flick: Flick) {
  claim has_same_setups(self, old self)

  @flicks.push(Waiting { flick, changes_before: @changes })
}

pub fn Steps.forget_flicks(edit self) {
  claim has_same_setups(self, old self) and @flicks.is_empty()

  @flicks.clear()
}

spec fn has_same_setups(a: Steps, b: Steps) -> Bool {
  identical((a.setups, a.changes), (b.setups, b.changes))
}

// Removes the latest step. `setup` is the present one.
pub fn Steps.pop(edit self, take setup: Setup) -> Step? {
  claim (result is not none) == old @can_undo()
  claim if result is some(:flick(_)) { has_same_setups(self, old self) }

  is_flick_latest = @flicks.last()?.changes_before == @changes
  if not is_flick_latest and @setups.undo(edit setup) {
    @changes -= 1
    return :change(setup)
  }

  :flick((try @flicks.pop()).flick)
}
