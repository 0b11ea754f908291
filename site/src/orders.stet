// Each breed is a puzzle of its own, for which a full shelf earns up to three stars.
import ./breeds { Breed }
import ./ledger { box_count }
import ./track { Obstacle, Track }

pub const pass_mark = 8

// `par` is in seconds, and `answer` is one track that can beat it.
pub data Order { title: Text, hint: Text, par: Int, answer: Track }

pub table order_for(breed: Breed) -> Order {
  :clubtail => clubtail
  :dumpling => dumpling
  :bighead  => bighead
}

const clubtail = Order {
  title: "Clubtail",
  hint: "A Clubtail is taller on its back than on its feet. Its long chin bridges a gap that its tail can't. To beat the clock, tip some back on their feet first.",
  par: 85,
  answer: Track([Obstacle(:ledge, 275, 29), Obstacle(:wiper, 396, 22), Obstacle(:notch, 563, 25)]),
}

const dumpling = Order {
  title: "Dumpling",
  hint: "A Dumpling is too stubby to bridge a gap. But its weight is all behind, so see what happens when it backs off a step.",
  par: 55,
  answer: Track([Obstacle(:ledge, 300, 31), Obstacle(:wiper, 560, 27)]),
}

const bighead = Order {
  title: "Bighead",
  hint: "A Bighead trips over a low step if it goes head first, and a high step turns every one over. Things may have to get worse before they get better.",
  par: 55,
  answer: Track([Obstacle(:ledge, 290, 23), Obstacle(:ledge, 417, 42), Obstacle(:wiper, 644, 23)]),
}

pub type Stars = Int where 0 <= it <= 3

pub fn stars_for(correct: Int, seconds: Int, par: Int) -> Stars {
  claim (result >= 1) == (correct >= 8)
  claim (result >= 2) == (correct >= 12)
  claim (result == 3) == (correct >= 12 and seconds <= par)

  if correct < pass_mark { return 0 }
  if correct < box_count { return 1 }
  if seconds > par { 2 } else { 3 }
}

pub fn star_row(stars: Stars) -> Text { "★".repeat(stars) + "☆".repeat(3 - stars) }
