// The tool in the player's hand, and what it's pointing at in the picture.
import ./cutting { Drag }
import ./game
import ./geometry { Vec }
import ./ledger { ToyId }
import ./track { Kind }

pub var tool = Kind.notch
var pointer: Vec? = none

pub live pointed_toy: ToyId? = if @pointer is some(at) {
  game.factory.loose_toy_at(at)
} else {
  none
}

// The drag that a press would begin. A toy hides whatever is behind it.
pub live drag: Drag? = if @pointer is some(at) and @pointed_toy is none {
  Drag.at(at, @tool, game.setup.track)
} else {
  none
}

pub fn pick_up(kind: Kind) {
  @tool = kind
  game.select(none)
}

pub fn point(at: Vec) { @pointer = at }
pub fn leave() { @pointer = none }
