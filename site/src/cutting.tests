import ./geometry { vec }

fn dragged(fitted: [Obstacle], tool: Kind, from: Vec, to: Vec) -> List<Obstacle>? {
  track = Track(fitted)
  drag = try Drag.at(from, tool, track)
  drag.applied(to, track)?.in_order()
}

test "a click fits an obstacle of the usual size, but only near the track" {
  expect dragged([], :notch, vec(400.0, 250.0), vec(401.0, 251.0))
    == some([Obstacle(:notch, 400, 22)])
  expect dragged([], :notch, vec(400.0, 60.0), vec(400.0, 60.0)) is none
  expect dragged([], :notch, vec(130.0, 250.0), vec(130.0, 250.0)) is none
}

test "a new cut follows the pointer, from wherever the deck is by then" {
  (step, from) = (Obstacle(:ledge, 300, 20), vec(500.0, 270.0))
  expect dragged([step], :ledge, from, vec(510.0, 305.0)) == some([step, Obstacle(:ledge, 500, 33)])
  expect dragged([step], :wiper, from, vec(510.0, 247.0)) == some([step, Obstacle(:wiper, 500, 25)])
  expect dragged([step], :notch, from, vec(474.0, 275.0)) == some([step, Obstacle(:notch, 487, 26)])
}

test "an obstacle is resized by dragging it, whichever tool is in hand" {
  (from, to) = (vec(390.0, 250.0), vec(387.0, 255.0))
  (kind, size) = each((Kind.ledge, 25), (Kind.wiper, 15), (Kind.notch, 26))
  expect dragged([Obstacle(kind, 400, 20)], :notch, from, to) == some([Obstacle(kind, 400, size)])
}

test "an obstacle is moved by its card, and stops short of a neighbor or hops over it" {
  (wiper, notch, card) = (Obstacle(:wiper, 300, 22), Obstacle(:notch, 500, 22), vec(310.0, 150.0))
  expect dragged([wiper, notch], :ledge, card, vec(490.0, 99.0))
    == some([Obstacle(:wiper, 404, 22), notch])
  expect dragged([wiper, notch], :ledge, card, vec(530.0, 99.0))
    == some([notch, Obstacle(:wiper, 596, 22)])
}

test "a ledge takes what drop is left, and nothing fits on a full track" {
  (deep, press) = (Obstacle(:ledge, 300, 48), vec(620.0, 300.0))
  expect dragged([deep], :ledge, press, vec(620.0, 400.0))
    == some([deep, Obstacle(:ledge, 620, 32)])
  expect dragged([deep, Obstacle(:ledge, 400, 30)], :ledge, press, press) is none
  expect dragged([300, 440, 580].map(at => Obstacle(:wiper, at, 22)), :notch, press, press) is none
}
