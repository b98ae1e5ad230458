import ./samples { borrowed, county_of, talkgroups, templates_of }

// Accepts every template, and keeps the layouts of the agencies that have none.
fn placed(agencies: [(Str, Str)], previous: [(Str, Str)] = []) -> Text {
  parsed = templates_of(agencies)
  positions = place(parsed, Set.of(parsed.keys()), county_of(previous))
  positions.map((key, position) => "{key}={position}").sorted().join(" ")
}

test "a new talkgroup goes where the first template lists it" {
  expect placed([("fire", "Z: x *A *B"), ("sheriff", "Z: *B *A *C")]) == "a=2 b=3 c=1"
}

test "a talkgroup stays put when its template is reordered or its zone is renamed" {
  expect placed([("fire", each("Z: *B *A", "Y: *A *B"))], [("fire", "Z: *A=7 *B=1")]) == "a=7 b=1"
}

test "a zone can have more than sixteen talkgroups if no radio carries them all" {
  _ = placed([("fire", "Z: {talkgroups(1, 16)}"), ("sheriff", "Z: {talkgroups(9, 24)}")])
}

test "three templates that each fit may not fit together" {
  agencies: List<(Text, Text)> = [
    ("ems", "Z: {talkgroups(1, 15)} *A"),
    ("fire", "Z: {talkgroups(1, 15)} *B"),
    ("sheriff", "Z: *A *B"),
  ]

  expect placed(borrowed(agencies)) fails Obstacle.no_positions("Z", :impossible)
}

const apart: [(Str, Str)] = [("ems", "Z: *A=1 *C=2"), ("fire", "Z: *B=1"), ("parks", "Z: *B=1")]

test "when one of two has to move, it's the one that fewer agencies carry" {
  agencies = [("ems", "Z: *A *C"), ("fire", "Z: *B"), ("parks", "Z: *B"), ("sheriff", "Z: *A *B")]
  expect placed(agencies, apart) == "a=3 b=1 c=2"
}

test "when one has to move, the others stay, however many there are" {
  previous = [("ems", "Z: *A=1 *C=2 *D=3 *E=4"), ("fire", "Z: *B=1"), ("parks", "Z: *B=1")]
  agencies = [("ems", "Z: *A *C *D *E"), ("fire", "Z: *B"), ("parks", "Z: *B *A")]
  expect placed(agencies + [("sheriff", "Z: *B")], previous) == "a=5 b=1 c=2 d=3 e=4"
}

test "a talkgroup that comes from another zone doesn't push out one that was there" {
  previous = [("ems", "Y: *A=1"), ("fire", "Y: *A=1 Z: *B=1")]
  expect placed([("ems", "Z: *A"), ("fire", "Z: *A *B")], previous) == "a=2 b=1"
}

test "a talkgroup in a kept layout never moves" {
  expect placed([("fire", "Z: *B"), ("parks", "Z: *B"), ("sheriff", "Z: *A *B")], apart)
    == "a=1 b=3 c=2"
  expect placed([("sheriff", "Z: *A *B")], apart) fails Obstacle.no_positions("Z", :impossible)
}

test "agencies have to agree on a talkgroup's zone, and on whether it's shared" {
  other = each("Y: *A", "z: *A", "Z: A")
  expect placed([("fire", "Z: *A"), ("sheriff", other)]) fails Obstacle.disagreement(_)
  expect placed([("sheriff", other)], [("fire", "Z: *A=1")]) fails Obstacle.disagreement(_)
  expect placed([("fire", "Z: A"), ("sheriff", "Y: A")]) == ""
}

test "a talkgroup is fixed for everyone, and takes its position from a new one" {
  expect placed([("fire", "Z: *A *B"), ("sheriff", each("Z: *B@1", "Z: *B@1 *A"))]) == "a=3 b=1"
}

test "an own channel's position is kept from just the talkgroups that its radio has in that zone" {
  previous = [("ems", "Z: *A=1"), ("fire", "Z: *B=1 Y: *C=1")]
  agencies = [("ems", "Z: *A x@1 Y: y@2"), ("fire", "Z: *B Y: *C"), ("parks", "Y: p *D")]
  expect placed(agencies, previous) == "a=2 b=1 c=1 d=2"
}

test "two talkgroups can be fixed at one position, unless an agency carries both" {
  agencies = [("ems", "Z: *A@4"), ("fire", "Z: *B@4")]
  expect placed(agencies) == "a=4 b=4"
  expect placed(agencies + [("parks", "Z: *A *B")]) fails Obstacle.no_positions("Z", :impossible)
}

test "a talkgroup makes way for a fixed one only if it has to, however many carry it" {
  previous = [("ems", "Z: *A=1 *C=2"), ("fire", "Z: *B=3 *C=2"), ("parks", "Z: *B=3")]
  others = [("fire", "Z: *B *C"), ("parks", "Z: *B")]
  expect placed(others + [("ems", "Z: *A@3 *C")], previous) == "a=3 b=3 c=2"
  expect placed(others + [("ems", "Z: *A@2 *C")], previous) == "a=2 b=3 c=4"
}

test "a kept layout holds its talkgroups against a fixed position" {
  kept = [("parks", "Z: *A=3 p=4")]
  expect placed(
    [("fire", each("Z: *A@4", "Z: *A x@3", "Z: *A *B@3"))],
    kept,
  ) fails Obstacle.no_positions("Z", :impossible)
  expect placed([("fire", "Z: *A@3 *B@4")], kept) == "a=3 b=4"
}

test "taking at off a talkgroup leaves it where it is" {
  expect placed([("fire", "Z: *A")], [("fire", "Z: *A=9")]) == "a=9"
}
