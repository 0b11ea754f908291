// Helpers for tests that build tracks from generated numbers.
import ./track { Kind, Obstacle, Track }

// Generated numbers are mostly small, so a stride of 37 mm scatters them along the track. The range
// runs a little past both its ends, at 268 and 660, so that obstacles often stand right at an end.
pub fn drawn_site(place: u8) -> Int { 260 + Int(place) * 37 % 410 }

pub data Cut { kind: Kind, place: u8, size: u8 }

// The sizes run from the largest that any kind has, down to the smallest.
pub fn track_with(cuts: [Cut]) -> Track {
  var track = Track([])
  for id, cut in cuts {
    _ = track.fit_near(id, Obstacle(cut.kind, drawn_site(cut.place), 48 - cut.size % 43))
  }

  track
}
