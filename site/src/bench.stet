// The player's hands: the tool that they hold, and the drag that's under way.
import ./breeds { Breed }
import ./cutting { Drag }
import ./game
import ./geometry { Vec }
import ./history
import ./ledger { ToyId }
import ./messages
import ./setup { Feed, Setup }
import ./track { Kind, Obstacle, first_site, most_drop, spacing }

pub var tool = Kind.notch
var pointer: Vec? = none
var pressed_toy: ToyId? = none

// A press that has changed nothing yet. `to` is where it has been dragged since.
data Aim { drag: Drag?, to: Vec? = none }
var aim: Aim? = none

// Each move of a drag starts again from the setup as it was `before`. The slider's has no `drag`.
data Held { drag: Drag?, before: Setup }
var held: Held? = none

live track = game.factory.track
pub live is_dragging = @held is not none or @aim?.drag is not none
pub live has_moved = @aim?.to is not none

pub live pointed_toy: ToyId? = if @pointer is some(at) {
  game.factory.loose_toy_at(at)
} else {
  none
}

// The drag that's under way, or else the one that a press would begin.
pub live drag: Drag? = match (@held, @aim, @pointer) {
  (some(held), _, _) => held.drag
  (none, some(aim), _) => aim.drag
  (none, none, some(at)) if @pointed_toy is none => Drag.at(at, @tool, @track)
  else => none
}

// The obstacle that a click would fit.
pub live preview: Obstacle? = if @held is none and @drag is some(drag) and drag.grip == :cutting {
  drag.applied(drag.from, @track).map(after => after.obstacles[drag.id])
} else {
  none
}

pub fn pick_up(kind: Kind) {
  @tool = kind
  game.select(none)
}

// This only notes what's under the pointer, since a press may be the start of a pinch.
pub fn press(at: Vec) {
  release()
  @pointer = at
  @pressed_toy = @pointed_toy
  if @pressed_toy is none { @aim = Aim { drag: @drag } }
}

// The latest press has turned out to be no pinch, so the track catches up with it.
pub fn take_hold() {
  Aim { drag: aimed, to } = @aim.take() else return
  game.select(aimed?.id)
  if aimed is some(drag) {
    if drag.applied(drag.from, @track) is none { return say_no_room() }
    @held = Held { drag, before: game.setup }
    drag_to(to else drag.from)
  }
}

// The latest press has turned out to be a click. Its toy may have walked from under it by now.
pub fn click() {
  if @pressed_toy.take() is some(toy) { history.flick(toy) }
}

pub fn flick_leader() {
  if game.factory.leading_toy() is some(toy) { history.flick(toy) }
}

pub fn point(at: Vec) { @pointer = at }

pub fn drag_to(at: Vec) {
  if edit @aim is some(aim) { aim.to = at }
  if @held is some(held) and held.drag?.applied(at, held.before.track) is some(after) {
    game.refit(Setup { ..held.before, track: after })
  }
}

pub fn grip_slider() {
  release()
  @held = Held { drag: none, before: game.setup }
}

// If something else has ended the slider's drag, the rest of it does nothing, as in the picture.
pub fn slide_to(size: Int) {
  (some(_), some(id), some(was)) = (@held, game.selected_id, game.selected) else return
  var changed = game.setup
  _ = changed.track.fit_near(id, Obstacle(was.kind, was.at, size))
  game.refit(changed)
}

pub fn release() {
  @aim = none
  if @held.take() is some(held) { history.note_change(held.before, game.setup) }
}

pub fn cancel() {
  (@aim, @pressed_toy) = (none, none)
  if @held.take() is some(held) { game.refit(held.before) }
}

pub fn leave() { @pointer = none }

fn say_no_room() {
  messages.say(
    :no_room,
    "There's no room. Obstacles stand {spacing} mm apart, and ledges share {most_drop} mm of drop.",
  )
}

// Changes the setup, as one step to undo.
fn change(make: fn(edit Setup)) {
  release()
  var changed = game.setup
  make(edit changed)
  history.note_change(game.setup, changed)
  game.refit(changed)
}

// Fits the tool's obstacle in the first place that has room, for someone who has no pointer.
pub fn add() {
  (id, obstacle) = (@track.unused_id(), Obstacle(@tool, first_site, @tool.usual))
  change((edit changed) => _ = changed.track.fit_near(id, obstacle))
  game.select(id)
  if game.selected is none { say_no_room() }
}

// Goes through the obstacles from left to right, and then round again.
pub fn select_next() {
  after = game.selected?.at else 0
  next = @track.obstacles.keys().min_by(id => {
    at = @track.obstacles[id].at
    (at <= after, at)
  })

  game.select(next)
}

pub fn adjust(along: Int = 0, size: Int = 0) {
  (some(id), some(was)) = (game.selected_id, game.selected) else return
  change(
    (edit changed) => _ =
      changed.track.fit_near(id, Obstacle(was.kind, was.at + along, was.size + size))
  )
}

pub fn remove_selected() {
  id = game.selected_id else return
  change((edit changed) => changed.track.remove(id))
}

pub fn set_feed(feed: Feed) { change((edit changed) => changed.feed = feed) }

pub fn undo_last() {
  release()
  history.undo()
}

pub fn fit_answer() { fit(Setup { track: game.order.answer, feed: :full }) }

pub fn fit(setup: Setup) {
  game.select(none)

  // The same obstacles under other ids would make a step to undo in which nothing changes.
  if setup.feed == game.setup.feed and setup.track.in_order() == @track.in_order() { return }
  change((edit changed) => changed = setup)
}

pub fn choose(breed: Breed) {
  if breed == game.breed { return }
  release()
  game.switch_to(breed)
}

task abandon_drag {
  restart on game.outside_changes

  (@aim, @held) = (none, none)
}
