// A press of a mouse, a pen or a finger, in the picture or on the slider, from landing to lifting.
import browser
import extra/gestures { Motion }
import ./cutting { Drag }
import ./game
import ./geometry { Vec }
import ./hand
import ./history
import ./ledger { ToyId }
import ./notices
import ./setup { Setup }
import ./track { Obstacle }

// A pinch's fingers may land this far apart in time, even if the first is already moving.
const pinch_time = 400ms

// Only a finger stays `on_nothing` or `aiming`, since only a finger may be the start of a pinch.
type Press =
  // Nothing is pressed, or the rest of the press can only move the view.
  | idle
  // It's clear of the track and the toys, and has yet to drop the choice of obstacle.
  | on_nothing(has_moved: Bool)
  // A click will flick this toy, which may have walked from under the pointer by then.
  | on_toy(ToyId)
  // It has yet to change the track. `to` is where it has been dragged since it landed.
  | aiming(drag: Drag, to: Vec?)
  // Each move starts again from the setup as it was `before`.
  | dragging(drag: Drag, before: Setup)
  // Each move resizes the chosen obstacle as it now stands. With both a mouse and a touch screen,
  // the other of them may still be on a `toy`.
  | on_slider(before: Setup, toy: ToyId?)

var press = Press.idle

// The pointers that are down. One can outlast its press, as when an Undo has ended its drag.
var picture_pointers = gestures.Pointers.new()
var slider_pointers = Set<Int>()

pub live is_slider_down = not @slider_pointers.is_empty()

live pressed_toy: ToyId? = match @press {
  :on_toy(toy) => toy
  :on_slider(_, toy) => toy
  :idle | :on_nothing(_) | :aiming(_, _) | :dragging(_, _) => none
}

// The setup as it was when the press took hold of the track, if it has.
live setup_before: Setup? = match @press {
  :dragging(_, before) | :on_slider(before, _) => before
  :idle | :on_nothing(_) | :on_toy(_) | :aiming(_, _) => none
}

// The drag that's under way in the picture, or else the one that a press would begin.
pub live drag: Drag? = match @press {
  :aiming(drag, _) | :dragging(drag, _) => drag
  :idle | :on_toy(_) => hand.drag
  :on_nothing(_) | :on_slider(_, _) => none
}

// The obstacle that a click would fit.
pub live preview: Obstacle? = match @drag {
  some(drag) if drag.grip == :cutting and @setup_before is none =>
    drag.applied(drag.from, game.setup.track).map(after => after.obstacles[drag.id])
  else => none
}

// Call this from the `on.mount` of the page's outermost element.
pub fn listen() {
  // The picture is small on a phone, so either finger of a pinch may miss it.
  window.on_pointerdown(event => if not event.is_primary { call_off() })

  // A key may have taken the slider away in the middle of its drag.
  window.on_pointerup(event => lift_from_slider(event.pointer_id))
  window.on_pointercancel(event => lift_from_slider(event.pointer_id))
}

// A second finger means that the first was the start of a pinch, and not of a cut.
pub fn land_in_picture(event: PointerEvent, at: Vec) {
  if event.button != 0 { return }
  @picture_pointers.press(event)
  if @picture_pointers.count() > 1 { return call_off() }
  end_drag()
  hand.point(at)
  @press = match (hand.pointed_toy, hand.drag) {
    (some(toy), _) => :on_toy(toy)
    (none, some(drag)) => :aiming(drag, none)
    (none, none) => :on_nothing(false)
  }

  if event.touch { rule_out_pinch() } else { take_hold() }
}

// The factory runs on whatever track it has, so a cut can't be made now and taken back later.
action rule_out_pinch() {
  restart if running

  await sleep(pinch_time)
  await until @press is :on_nothing(true) | :aiming(_, some(_))
  take_hold()
}

// The press has turned out to be no pinch, so the track catches up with it.
fn take_hold() {
  match @press {
    :on_nothing(_) => {
      game.select(none)
      @press = :idle
    }
    :aiming(drag, to) => {
      game.select(drag.id)
      if drag.applied(drag.from, game.setup.track) is none {
        @press = :idle
        return notices.say_no_room()
      }

      @press = :dragging(drag, game.setup)
      drag_to(to else drag.from)
    }
    :idle | :on_toy(_) | :dragging(_, _) | :on_slider(_, _) => {}
  }
}

// Returns the motion if it's for the view to follow, and not the track. There's none while a press
// could still be an unsteady click.
pub fn move_in_picture(event: PointerEvent, at: Vec) -> Motion? {
  motion = try @picture_pointers.move(event)
  drag_to(at)
  if @press is :idle | :on_nothing(_) | :on_toy(_) { motion } else { none }
}

fn drag_to(at: Vec) {
  match @press {
    :on_nothing(_) => @press = :on_nothing(true)
    :aiming(drag, _) => @press = :aiming(drag, at)
    :dragging(drag, before) => if drag.applied(at, before.track) is some(track) {
      game.refit(Setup { ..before, track })
    }
    :idle | :on_toy(_) | :on_slider(_, _) => {}
  }
}

pub fn lift_from_picture(event: PointerEvent) {
  // A tap or a quick drag lifts while it's still aiming. It has to make its change first, or there
  // would be none for `end_drag` to note.
  take_hold()
  is_click = @picture_pointers.lift(event)
  if is_click and @pressed_toy is some(toy) { history.flick(toy) }

  // A drag takes its turn in the history when it ends, which is after any flick during it.
  end_drag()
  if @picture_pointers.count() == 0 { @press = :idle }
}

// The browser has taken the pointer away, as for an incoming call.
pub fn interrupt_in_picture(event: PointerEvent) {
  @picture_pointers.cancel(event)
  call_off()
}

pub fn land_on_slider(event: PointerEvent) {
  if event.button != 0 { return }
  @slider_pointers.add(event.id)
  end_drag()
  @press = :on_slider(game.setup, @pressed_toy)
}

// If something else has ended the slider's drag, the rest of it does nothing, as in the picture.
pub fn resize_by_slider(size: Int) {
  (some(_), some(id), some(was)) = (@setup_before, game.selected_id, game.selected) else return
  var changed = game.setup
  _ = changed.track.fit_near(id, Obstacle(was.kind, was.at, size))
  game.refit(changed)
}

// Unlike one in the picture, a drag of the slider is kept even if it's interrupted.
fn lift_from_slider(pointer: Int) {
  if @slider_pointers.swap_remove(pointer) { end_drag() }
}

// Keeps what any drag has done, as one step to undo.
pub fn end_drag() {
  if @setup_before is some(before) { history.note_change(before, game.setup) }
  let_go_of_track()
}

// Puts back what any drag has done, and flicks no toy.
fn call_off() {
  if @setup_before is some(before) { game.refit(before) }
  @press = :idle
}

// Going on with a drag, or undoing it, would erase the other tab's work.
task abandon_drag {
  restart on game.outside_changes

  let_go_of_track()
}

fn let_go_of_track() {
  @press = if @pressed_toy is some(toy) { :on_toy(toy) } else { :idle }
}
