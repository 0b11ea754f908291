import ./factory { Factory }
import ./track { Obstacle, Track }

// No two of the first 1,179 are alike.
fn numbered_setup(number: Int) -> Setup {
  Setup { track: Track([Obstacle(:notch, 268 + number % 393, 10 + number / 393)]) }
}

// A factory with a toy on its track. No two flicks of that toy are alike.
fn busy_factory() -> Factory {
  var factory = Factory(:clubtail, Track([]), 1)
  while not factory.ledger.places.has(:track) { factory.step() }
  factory
}

const ready = busy_factory()

fn next_flick(edit factory: Factory) -> Flick {
  factory.flick(factory.ledger.toys_in(:track)[0]) else panic("it's on the track")
}

type Move = change | flick | undo | new_batch

test "steps come back as they would from one plain list" (moves: List<Move>) {
  var factory = copy ready, steps = Steps(), model = List<Step>()
  for turn, move in moves {
    match move {
      :change => {
        steps.note_change(numbered_setup(turn))
        model.push(:change(numbered_setup(turn)))
      }
      :flick => {
        flick = next_flick(edit factory)
        steps.note_flick(flick)
        model.push(:flick(flick))
      }
      :undo => expect steps.pop(numbered_setup(1100)) == model.pop()
      :new_batch => {
        steps.forget_flicks()
        model.retain(step => step is :change(_))
      }
    }

    expect steps.can_undo() == not model.is_empty()
  }

  for step in reverse model { expect steps.pop(numbered_setup(1100)) == step }
  expect not steps.can_undo()
}

test "the last 1,000 setups all come back in order, however many flicks are among them" {
  var factory = copy ready, steps = Steps(), model = List<Step>()
  for number in 0..1005 {
    steps.note_change(numbered_setup(number))
    if number >= 5 { model.push(:change(numbered_setup(number))) }
    for _ in 0..2 {
      flick = next_flick(edit factory)
      steps.note_flick(flick)
      model.push(:flick(flick))
    }
  }

  for step in reverse model { expect steps.pop(numbered_setup(1100)) == step }
  expect not steps.can_undo() and steps.pop(numbered_setup(1100)) is none
}
