import random
import ./samples { borrowed, county_of, talkgroups, templates_of }

fn refused(agencies: [(Str, Str)], previous: [(Str, Str)] = []) -> Text {
  decide(templates_of(agencies), county_of(previous)).refusals.keys().sorted().join(" ")
}

const settled: [(Str, Str)] = [("ems", "Z: *A=1"), ("fire", "Z: *A=1"), ("sheriff", "Z: *A=1")]

test "a change of zone is refused until every agency has made it, even if most have" {
  expect refused([("ems", "Y: *A"), ("fire", "Z: *A"), ("sheriff", "Z: *A b")], settled) == "ems"
  expect refused([("ems", "Y: *A"), ("fire", "Y: *A"), ("sheriff", "Z: *A")], settled) == "ems fire"
}

test "a zone is renamed once every agency has renamed it, whatever else is refused" {
  renamed = [("ems", "Y: *A"), ("fire", "Y: *A"), ("sheriff", "Y: *A")]
  expect refused(renamed, settled) == ""
  expect refused(renamed + [("parks", "X: *A")], settled) == "parks"
}

test "a layout with no usable template holds its talkgroups in their zone" {
  expect refused([("ems", "Y: *A"), ("fire", "Y: *A")], settled) == "ems fire"
}

test "among new agencies, the odd one out is refused, and a tie goes to the first name" {
  expect refused([("ems", "Y: *A"), ("fire", "Z: *A"), ("sheriff", "Z: *A")]) == "ems"
  expect refused([("fire", "Z: *A"), ("ems", "Y: *A")]) == "fire"
}

test "an agency that has a layout goes before a new one" {
  expect refused([("ems", "Y: *B"), ("fire", "Z: *A *B")], [("fire", "Z: *A=1")]) == "ems"
}

test "a template that leaves no positions is refused, and the others aren't" {
  ems = "Z: {talkgroups(1, 15)} *A"
  fire = "Z: {talkgroups(1, 15)} *B"
  expect refused([("ems", ems[..]), ("fire", fire[..]), ("sheriff", "Z: *A *B")]) == "sheriff"
}

test "a template is tried again once the layout in its way has been replaced" {
  previous = [
    ("ems", "Z: e=1"),
    ("fire", "Z: *A=1"),
    ("parks", "Z: *B=1 *C=2"),
    ("roads", "Z: *C=2"),
  ]
  agencies = [("ems", "Z: *A *B"), ("fire", "Z: *A f"), ("parks", "Y: *C"), ("roads", "Z: *C")]
  expect refused(agencies, previous) == "parks"
}

// C can't move, so A has to, which it can only do once both of its agencies' layouts are rebuilt.
test "edits that only fit together are let in, whatever else is refused" {
  previous = [
    ("fire", "Z: *A=1"),
    ("parks", each("Y: p=1", "Z: *C=1")),
    ("sheriff", "Z: *A=1"),
    ("state", "Z: *C=1"),
  ]

  agencies = [("fire", "Z: *A *C"), ("parks", "Y: *C"), ("sheriff", "Z: *A *C")]
  expect refused(agencies, previous) == "parks"
}

test "edits that only fit together aren't held up by one that's refused for another's mistake" {
  previous = [
    ("fire", "Z: *A=1"),
    ("parks", "Z: *C=1 *D=2"),
    ("roads", "Z: *D=2"),
    ("sheriff", "Z: *A=1"),
    ("state", "Z: *C=1"),
  ]

  agencies = [("fire", "Z: *A *C"), ("parks", "Y: *C"), ("roads", "Y: *D"), ("sheriff", "Z: *A *C")]
  expect refused(agencies, previous) == "parks roads"
}

// Returns who's refused if, in the same rebuild, fire and the sheriff make edits that only fit
// together.
fn refused_beside_a_pair(agencies: [(Str, Str)], previous: [(Str, Str)]) -> Text {
  refused(
    [("fire", "Z: *A *C"), ("sheriff", "Z: *A *C")] + agencies,
    [("fire", "Z: *A=1"), ("sheriff", "Z: *A=1"), ("state", "Z: *C=1")] + previous,
  )
}

test "edits that only fit together aren't held up by two others that disagree with each other" {
  previous = [("parks", "Z: *D=2"), ("roads", "Z: *D=2")]
  expect refused_beside_a_pair([("parks", "Y: *D"), ("roads", "X: *D")], previous) == "parks roads"
}

test "edits that only fit together don't bring along a typo, and make it the standard" {
  previous = [("jail", "Y: j=1"), ("parks", "Z: *C=1"), ("roads", "Y: r=1")]
  agencies = [("jail", "Y: *N"), ("parks", "Z: *C X: *N"), ("roads", "Y: *N")]
  expect refused(agencies, previous) == "parks"
  expect refused_beside_a_pair(agencies, previous) == "parks"
}

// Ems and parks move A, and fire and the sheriff move B. But ems and the sheriff disagree about M,
// and fire and parks about N, so picking winners in turn takes one from each pair.
test "of two pairs of edits that conflict crosswise, the first is let in" {
  previous = [("ems", "Z: *A=1"), ("fire", "Z: *B=1"), ("parks", "Z: *A=1"), ("sheriff", "Z: *B=1")]
  agencies = [
    ("ems", "Y: *A *M"),
    ("fire", "Y: *B *N"),
    ("parks", "Y: *A X: *N"),
    ("sheriff", "Y: *B X: *M"),
  ]

  expect refused(agencies, previous) == "fire sheriff"
}

// Each agency has some of D and E in zone Z, and now lists some of D, E and N, in Z or elsewhere.
test "two edits that fit together get in whatever the others do, and affect none" (seed: u32) {
  var rng = random.new(seed), agencies = List<(Text, Text)>(), previous = List<(Text, Text)>()
  for agency in ["ems", "jail", "parks", "roads", "water"] {
    kept = ["*D=2", "*E=3"].filter(_ => rng.below(2) == 0)
    if rng.below(8) > 0 { previous.push((agency, "Z: own=4 {kept.join(" ")}")) }
    var zones = ["Z: own", "Y:", "X:"].map(zone => copy zone)
    for name in ["D", "E", "N"] {
      if rng.below(2) == 0 { zones[rng.below(3)].add(" *{name}") }
    }

    agencies.push((agency, zones.join(" ")))
  }

  edits = borrowed(agencies)
  layouts = borrowed(previous)
  expect refused_beside_a_pair(edits, layouts) == refused(edits, layouts)
}

test "a template that fixes a channel where it already is counts as unchanged" {
  previous = [("ems", "Z: *A=1 e=2"), ("fire", "Z: *A=1 f=2")]
  expect refused([("ems", "Z: *A@2 e"), ("fire", each("Z: *A@1 f", "Z: *A f@2"))], previous)
    == "ems"
  expect refused([("fire", each("Z: *A@3 f", "Z: *A f@1"))], previous) == "fire"
}

test "the odd one out is refused for a position too, and a tie goes to the first name" {
  expect refused([("ems", "Z: *A@6"), ("fire", "Z: *A@9"), ("sheriff", "Z: *A@9")]) == "ems"
  expect refused([("ems", "Z: *A@6"), ("fire", "Z: *A@9"), ("sheriff", "Z: *A")]) == "fire"
}

test "own channels that are fixed at different positions don't count as a conflict" {
  agencies = [("ems", "Z: *A@6 x@1"), ("fire", "Z: *A@9"), ("parks", "Z: x@2")]
  expect refused(agencies) == "fire"
}

test "a talkgroup whose zone and position both differ counts once" {
  expect refused([("ems", "Y: *A@6"), ("fire", "Z: *A"), ("parks", "X: *A@9")]) == "fire parks"
}

test "a fixed talkgroup moves once every template that fixes it has been edited" {
  expect refused([("ems", "Z: *A@6"), ("fire", "Z: *A@6"), ("sheriff", "Z: *A@1")], settled)
    == "ems fire"
  moved = [("ems", "Z: *A@6"), ("fire", "Z: *A@6"), ("sheriff", each("Z: *A@6", "Z: *A"))]
  expect refused(moved, settled) == ""
  expect refused(moved + [("parks", "Z: *A@1")], settled) == "parks"
}

test "moving a fixed talkgroup isn't held up by two edits that fix another differently" {
  previous = settled + [("jail", "Z: *D=2"), ("parks", "Z: *D=2")]
  moved = [("ems", "Z: *A@6"), ("fire", "Z: *A@6"), ("sheriff", "Z: *A@6")]
  expect refused(moved + [("jail", "Z: *D@3"), ("parks", "Z: *D@4")], previous) == "jail parks"
}

test "an edit that leaves a fixed talkgroup alone isn't pushed out by those that would move it" {
  expect refused([("ems", "Z: *A@6"), ("fire", "Z: *A@6"), ("sheriff", "Z: *A@1 s")], settled)
    == "ems fire"
}

// How an agency lists a talkgroup. Each talkgroup has two positions of its own to be fixed at, so
// templates fit together whenever no two of them disagree.
type Way = absent | own | elsewhere | unfixed | fixed_low | fixed_high

table are_opposed(first: Way, second: Way) -> Bool {
  :absent                   | _                         => false
  _                         | :absent                   => false
  :unfixed                  | :fixed_low or :fixed_high => false
  :fixed_low or :fixed_high | :unfixed                  => false
  _                         | _                         => first != second
}

data Contender { name: Text, has_layout: Bool, ways: List<Way> }

fn Contender.opposes(self, other: Contender) -> Bool {
  any number in 0..@ways.size { are_opposed(@ways[number], other.ways[number]) }
}

fn Contender.short(self) -> Text {
  var usual = "Z: new", other = "Y:"
  for number, way in @ways {
    match way {
      :absent => {}
      :own => usual.add(" T{number}")
      :elsewhere => other.add(" *T{number}")
      :unfixed => usual.add(" *T{number}")
      :fixed_low => usual.add(" *T{number}@{number + 1}")
      :fixed_high => usual.add(" *T{number}@{number + 9}")
    }
  }

  "{usual} {other}"
}

test "a layout wins, then the fewest opposing agencies, and then the first name" (seed: u32) {
  var rng = random.new(seed)
  contenders = ["ems", "fire", "jail", "parks", "roads", "works"].map(name => {
    ways = List.filled_by(4, _ => {
      if rng.below(2) == 0 { Way.absent } else { Way.all[rng.below(Way.all.size)] }
    })

    Contender { name, has_layout: rng.below(2) == 0, ways }
  })

  in_turn = contenders.sorted_by(ours => {
    (not ours.has_layout, contenders.count(other => ours.opposes(other)), ours.name[..])
  })

  var winners = List<Contender>(), losers = List<Text>()
  for next in in_turn {
    if winners.any(won => won.opposes(next)) { losers.push(next.name) } else { winners.push(next) }
  }

  edits = contenders.map(one => (one.name, one.short()))
  layouts = contenders.filter(one => one.has_layout).map(one => one.name)
  expect refused(borrowed(edits), layouts.map(name => (name[..], "Z: old=1")))
    == losers.sorted().join(" ")
}
