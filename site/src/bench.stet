// What the buttons and the keys do to the setup, the toys and the breed.
import ./breeds { Breed }
import ./game
import ./hand
import ./history
import ./notices
import ./press
import ./setup { Feed, Setup }
import ./track { Obstacle, first_site }

live track = game.setup.track

// Changes the setup, as one step to undo.
fn change(make: fn(edit Setup)) {
  press.end_drag()
  var changed = game.setup
  make(edit changed)
  history.note_change(game.setup, changed)
  game.refit(changed)
}

// Fits the tool's obstacle in the first place that has room, for someone who has no pointer.
pub fn add() {
  (id, obstacle) = (@track.unused_id(), Obstacle(hand.tool, first_site, hand.tool.usual))
  change((edit changed) => _ = changed.track.fit_near(id, obstacle))
  game.select(id)
  if game.selected is none { notices.say_no_room() }
}

// Goes through the obstacles from left to right, and then round again.
pub fn select_next() {
  after = game.selected?.at else 0
  next = @track.obstacles.keys().min_by(id => {
    at = @track.obstacles[id].at
    (at <= after, at)
  })

  game.select(next)
}

pub fn adjust(along: Int = 0, size: Int = 0) {
  (some(id), some(was)) = (game.selected_id, game.selected) else return
  change(
    (edit changed) => _ =
      changed.track.fit_near(id, Obstacle(was.kind, was.at + along, was.size + size))
  )
}

pub fn remove_selected() {
  id = game.selected_id else return
  change((edit changed) => changed.track.remove(id))
}

pub fn set_feed(feed: Feed) { change((edit changed) => changed.feed = feed) }

pub fn flick_leader() {
  if game.factory.leading_toy() is some(toy) { history.flick(toy) }
}

pub fn undo_last() {
  press.end_drag()
  history.undo()
}

pub fn fit_answer() { fit(Setup { track: game.order.answer, feed: :full }) }

pub fn fit(setup: Setup) {
  game.select(none)

  // The same obstacles under other ids would make a step to undo in which nothing changes.
  if setup.feed == game.setup.feed and setup.track.in_order() == @track.in_order() { return }
  change((edit changed) => changed = setup)
}

pub fn choose(breed: Breed) {
  if breed == game.breed { return }
  press.end_drag()
  game.switch_to(breed)
}
