// The toys' shapes. Nothing anywhere says which pose an obstacle should pass: that follows from
// these outlines and their balance alone, so half a millimeter here can change a puzzle's answer.
import json { Json }
import ./geometry { Capsule, Vec, vec }

pub type Breed = clubtail | dumpling | bighead
pub Breed is Json

// A toy that stands facing right, measured from its center of mass. `gyration` is its radius of
// gyration: the larger that is, the slower the toy is to tip.
pub data Outline {
  belly: Capsule,
  shell: Capsule,
  head: Capsule,
  tail: Capsule,
  club: Capsule,
  front_leg: Capsule,
  hind_leg: Capsule,
  gyration: F64,
}

pub fn Outline.parts(self) -> [Capsule; 7] {
  [@belly, @shell, @head, @tail, @club, @front_leg, @hind_leg]
}

pub table outline_of(breed: Breed) -> Outline {
  :clubtail => clubtail
  :dumpling => dumpling
  :bighead  => bighead
}

fn part(from: Vec, to: Vec, radius: F64) -> Capsule { Capsule { from, to, radius } }

// Its long, low chin reaches across a gap before its weight does.
const clubtail = Outline {
  belly: part(vec(-2.2, 0.4), vec(11.2, 0.4), 6.0),
  shell: part(vec(2.5, -2.6), vec(4.9, -2.6), 8.0),
  head: part(vec(23.2, 2.0), vec(29.2, 4.5), 3.8),
  tail: part(vec(-5.2, 0.4), vec(-22.4, -0.3), 2.2),
  club: part(vec(-23.4, -0.3), vec(-21.4, -0.3), 4.7),
  front_leg: part(vec(17.9, 1.9), vec(16.2, 5.9), 3.0),
  hind_leg: part(vec(-4.8, 1.9), vec(-4.3, 5.9), 3.0),
  gyration: 9.7,
}

// It's so heavy behind that it somersaults if it backs off a step.
const dumpling = Outline {
  belly: part(vec(0.3, 0.0), vec(13.3, 0.0), 6.0),
  shell: part(vec(6.7, -5.8), vec(10.6, -5.8), 10.0),
  head: part(vec(20.7, 0.9), vec(26.7, 0.2), 3.8),
  tail: part(vec(-2.7, 0.0), vec(-11.4, 3.8), 2.2),
  club: part(vec(-12.4, 3.8), vec(-10.4, 3.8), 3.4),
  front_leg: part(vec(10.6, 0.7), vec(11.8, 4.7), 3.0),
  hind_leg: part(vec(-3.2, 0.7), vec(-5.1, 4.7), 3.0),
  gyration: 12.0,
}

// It's so heavy in front that it trips on a step that it could back down safely.
const bighead = Outline {
  belly: part(vec(-12.6, 0.1), vec(-2.4, 0.1), 6.0),
  shell: part(vec(-12.9, -4.9), vec(-9.7, -4.9), 8.0),
  head: part(vec(3.8, 0.6), vec(9.8, 1.2), 5.6),
  tail: part(vec(-15.6, 0.1), vec(-24.1, 5.2), 2.2),
  club: part(vec(-25.1, 5.2), vec(-23.1, 5.2), 3.2),
  front_leg: part(vec(4.6, 2.0), vec(4.9, 6.0), 3.0),
  hind_leg: part(vec(-16.6, 2.0), vec(-19.0, 6.0), 3.0),
  gyration: 7.5,
}
