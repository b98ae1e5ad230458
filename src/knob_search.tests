fn new_at(wanted: Position, neighbors: [Size]) -> Talkgroup {
  Talkgroup { wanted, is_new: true, is_held: false, neighbors: copy neighbors }
}

fn held_at(wanted: Position, neighbors: [Size]) -> Talkgroup {
  Talkgroup { wanted, is_new: false, is_held: true, neighbors: copy neighbors }
}

fn all_meeting(count: Size) -> List<Talkgroup> {
  everyone = List.filled_by(count, index => Size(index))
  everyone.map(index => new_at(1, everyone.filter(other => other != index)))
}

fn positions(talkgroups: [Talkgroup], patience: Size = 100_000) -> List<Position> {
  var left = patience
  find(talkgroups, edit left)
}

test "a new talkgroup goes where it's wanted, unless another is there" {
  expect positions([new_at(5, [1]), new_at(2, [0])]) == [5, 2]
  expect positions([new_at(1, [1]), held_at(1, [0])]) == [2, 1]
  expect positions([new_at(1, []), held_at(1, [])]) == [2, 1]
}

test "held talkgroups can have one position only if no radio carries both" {
  expect positions([held_at(4, []), held_at(4, [])]) == [4, 4]
  expect positions([held_at(4, [1]), held_at(4, [0])]) fails NoPositions.impossible
}

test "sixteen talkgroups that all meet fit, and seventeen are quickly ruled out" {
  expect Set.of(positions(all_meeting(16))).size == 16
  expect positions(all_meeting(17), patience: 16) fails NoPositions.impossible
}

test "running out of patience isn't reported as impossible" {
  expect positions(all_meeting(17), patience: 3) fails NoPositions.gave_up
}

test "a talkgroup isn't put where it's barred, even if it's held there" {
  var talkgroups = [new_at(1, []), new_at(2, [])]
  talkgroups[0].is_barred[1] = true
  expect positions(talkgroups) == [3, 2]
  talkgroups[0].is_held = true
  expect positions(talkgroups) fails NoPositions.impossible
}

test "fifteen talkgroups that all meet are quickly ruled out of fourteen positions" {
  var talkgroups = all_meeting(15)
  for edit talkgroup in talkgroups {
    talkgroup.is_barred[1] = true
    talkgroup.is_barred[16] = true
  }

  expect positions(talkgroups, patience: 16) fails NoPositions.impossible
}

type Member = Int where 0 <= it < 7
type Pick = Int where 1 <= it <= 3

// Tries every way to give seven talkgroups positions 1 to 3.
fn fits_by_brute_force(talkgroups: [Talkgroup]) -> Bool {
  for number in 0..Int(3).pow(7) {
    picks = List.filled_by(7, index => number / Int(3).pow(index) % 3 + 1)
    var is_valid = true
    for index, pick in picks {
      talkgroup = talkgroups[index]
      if talkgroup.is_held and pick != talkgroup.wanted { is_valid = false }
      if talkgroup.is_barred[pick] { is_valid = false }
      if talkgroup.neighbors.any(other => other < 7 and picks[other] == pick) { is_valid = false }
    }

    if is_valid { return true }
  }

  false
}

// Thirteen held talkgroups meet the seven others, which leaves those just three positions.
test "positions are found exactly when trying every way finds some" (
  meetings: [(Member, Member); 12],
  holds: [(Member, Pick); 2],
  bars: [(Member, Pick); 5],
) {
  var talkgroups = List.filled(7, new_at(1, []))
  for position in 4..=16 {
    for edit talkgroup in talkgroups[..7] { talkgroup.neighbors.push(position + 3) }
    talkgroups.push(held_at(position, [0, 1, 2, 3, 4, 5, 6]))
  }

  for (index, pick) in holds {
    talkgroups[index] = held_at(pick, talkgroups[index].neighbors)
  }

  for (index, pick) in bars.first_items(each(0, 2, 5)) { talkgroups[index].is_barred[pick] = true }

  for (first, second) in meetings {
    if first == second { continue }
    talkgroups[first].neighbors.push_unique(second)
    talkgroups[second].neighbors.push_unique(first)
  }

  found = positions(talkgroups) catch reason {
    expect reason == :impossible and not fits_by_brute_force(talkgroups)
    return
  }

  for index, talkgroup in talkgroups {
    expect not talkgroup.is_held or found[index] == talkgroup.wanted
    expect not talkgroup.is_barred[found[index]]
    expect talkgroup.neighbors.all(other => found[other] != found[index])
  }
}
