test "obstacles keep their distance, but one can be moved over its own old place" {
  var track = Track([Obstacle(:wiper, 300, 22)])
  expect not track.fit(1, Obstacle(:notch, 395, 22))
  expect track.fit(1, Obstacle(:notch, 396, 22))
  expect track.fit(0, Obstacle(:wiper, 290, 22))
  expect track.fit(0, Obstacle(:wiper, 600, 22))
  expect track.in_order().map(obstacle => obstacle.at) == [396, 600]
}

test "ledges share 80 mm, and removing one gives its drop back" {
  var track = Track([Obstacle(:ledge, 300, 48)])
  expect not track.fit(1, Obstacle(:ledge, 500, 33))
  expect track.fit(1, Obstacle(:ledge, 500, 32))
  expect track.drop_left_for(1) == 32 and track.drop_left_for(track.unused_id()) == 0
  track.remove(0)
  expect track.fit(1, Obstacle(:ledge, 500, 48))
}

test "an obstacle is kept on the track, and within its sizes" {
  expect Obstacle(:notch, 0, 99) == Obstacle { kind: :notch, at: 268, size: 36 }
  expect Obstacle(:ledge, 999, -5) == Obstacle { kind: :ledge, at: 660, size: 6 }
}
