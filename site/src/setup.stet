// All that the player decides about the machine: its track, and how fast the wheel feeds it.
import json { Json }
import ./track { Track }

pub data Setup { track: Track, feed: Feed = :full }

// `seconds` is the least time between the wheel's taking one toy and the next.
pub table Feed   | label: Str | seconds: F64 {
  full           | "Full"     | 0.0
  two_and_half   | "2.5 s"    | 2.5
  three          | "3 s"      | 3.0
  three_and_half | "3.5 s"    | 3.5
  four           | "4 s"      | 4.0
  four_and_half  | "4.5 s"    | 4.5
  five           | "5 s"      | 5.0
}

pub Feed is Json

// The feed that waits this many steps longer, or else the one at that end of the range.
pub fn Feed.stepped(self, steps: Int) -> Feed {
  Feed.all[(Int(self) + steps).clamp(0, Feed.all.size - 1)]
}

// Whether the wheel has waited long enough, if it last took a toy at the time `taken_at`.
pub fn Feed.is_due(self, taken_at: F64?, time: F64) -> Bool {
  last = taken_at else return true
  self == :full or time - last >= @seconds
}
