// Why the search's answers are valid, and why there's none when it finds none.
part of knob_search

// Where each talkgroup is so far.
spec fn Search.placed(self) -> [Position?] { @nodes.map(node => node.position) }

// This talkgroup isn't barred from the position, and none of its neighbors is there.
spec fn is_open(
  talkgroups: [Talkgroup],
  placed: [Position?],
  index: Int,
  position: Position,
) -> Bool {
  0 <= index < talkgroups.size
    and not talkgroups[index].is_barred[position]
    and every other in talkgroups[index].neighbors {
      other < placed.size and placed[other] != position
    }
}

// How often the talkgroups that are at this position list `index` as a neighbor.
spec fn tally(talkgroups: [Talkgroup], placed: [Position?], index: Int, position: Position) -> Int {
  claim result >= 0

  if placed.size == 0 or placed.size > talkgroups.size { return 0 }
  last = placed.size - 1
  tally(talkgroups, placed[..last], index, position)
    + if placed[last] == position { mentions(talkgroups[last].neighbors, index) } else { 0 }
}

spec fn mentions(neighbors: [Size], index: Int) -> Int { neighbors.count(each => each == index) }

// No two neighbors are at one position, and the counts are up to date.
spec fn Search.is_sound(self) -> Bool {
  is_graph(@talkgroups)
    and @nodes.size == @talkgroups.size
    and (every index in 0..@nodes.size {
      if @placed()[index] is some(position) { is_open(@talkgroups, @placed(), index, position) }
    })
    and every index in 0..@nodes.size {
      every position: Position {
        @nodes[index].neighbors_at[position]
          == tally(@talkgroups, @placed(), index, position)
            + if @talkgroups[index].is_barred[position] { 1 } else { 0 }
      }
    }
}

// Each of these neighbors' counts for one position has changed by `step`.
spec fn is_recounted(
  nodes: [Node],
  start: [Node],
  neighbors: [Size],
  changed: Position,
  step: Int,
) -> Bool {
  nodes.size == start.size and every index in 0..nodes.size {
    nodes[index].position == start[index].position and every position: Position {
      nodes[index].neighbors_at[position]
        == start[index].neighbors_at[position]
          + if position == changed { step * mentions(neighbors, index) } else { 0 }
    }
  }
}

proof fn tally_is_zero(
  talkgroups: [Talkgroup],
  placed: [Position?],
  index: Int,
  position: Position,
) {
  require placed.size <= talkgroups.size
  claim (tally(talkgroups, placed, index, position) == 0) == every other in 0..placed.size {
    placed[other] != position or mentions(talkgroups[other].neighbors, index) == 0
  }

  if placed.size > 0 {
    tally_is_zero(talkgroups, placed[..placed.size - 1], index, position)
  }
}

proof fn zero_means_open(search: Search, index: Int, position: Position) {
  require search.is_sound(), 0 <= index < search.nodes.size
  claim (search.nodes[index].neighbors_at[position] == 0)
    == is_open(search.talkgroups, search.placed(), index, position)

  tally_is_zero(search.talkgroups, search.placed(), index, position)
}

proof fn tallies_follow(talkgroups: [Talkgroup], placed: [Position?], moved: Int, to: Position?) {
  require 0 <= moved < placed.size <= talkgroups.size
  claim every index in 0..talkgroups.size {
    every position: Position {
      tally(talkgroups, placed.with_item_at(moved, to), index, position)
        == tally(talkgroups, placed, index, position)
          + (if to == position { mentions(talkgroups[moved].neighbors, index) } else { 0 })
          - (if placed[moved] == position {
            mentions(talkgroups[moved].neighbors, index)
          } else {
            0
          })
    }
  }

  spec last = placed.size - 1
  if moved < last { tallies_follow(talkgroups, placed[..last], moved, to) }
}

// Every talkgroup is placed, and those that were before haven't moved.
spec fn completes(placed: [Position?], before: [Position?]) -> Bool {
  placed.size == before.size and every index in 0..placed.size {
    placed[index] is not none and (before[index] is none or placed[index] == before[index])
  }
}

// The positions aren't barred, keep neighbors apart, and agree with those that are placed.
spec fn finishes(positions: [Position], talkgroups: [Talkgroup], placed: [Position?]) -> Bool {
  positions.size == talkgroups.size == placed.size and every index in 0..talkgroups.size {
    (placed[index] is none or placed[index] == positions[index])
      and not talkgroups[index].is_barred[positions[index]]
      and every other in talkgroups[index].neighbors {
        other < positions.size and positions[other] != positions[index]
      }
  }
}

spec fn can_be_finished(talkgroups: [Talkgroup], placed: [Position?]) -> Bool {
  any positions: List<Position> { finishes(positions, talkgroups, placed) }
}

spec fn is_dead_end(
  talkgroups: [Talkgroup],
  placed: [Position?],
  index: Int,
  position: Position,
) -> Bool {
  0 <= index < placed.size
    and not can_be_finished(talkgroups, placed.with_item_at(index, some(position)))
}

proof fn all_dead_ends(talkgroups: [Talkgroup], placed: [Position?], index: Int) {
  require 0 <= index < placed.size
  require every position: Position {
    if is_open(talkgroups, placed, index, position) {
      is_dead_end(talkgroups, placed, index, position)
    }
  }

  claim not can_be_finished(talkgroups, placed)

  prove every positions: List<Position> { not finishes(positions, talkgroups, placed) } by {
    if finishes(positions, talkgroups, placed) {
      prove is_open(talkgroups, placed, index, positions[index])
    }
  }
}

// The two positions are open to the same unplaced talkgroups.
spec fn are_alike(
  talkgroups: [Talkgroup],
  placed: [Position?],
  first: Position,
  second: Position,
) -> Bool {
  every index in 0..placed.size {
    placed[index] is not none
      or is_open(talkgroups, placed, index, first) == is_open(talkgroups, placed, index, second)
  }
}

// The talkgroups that weren't placed trade the two positions.
spec fn traded(
  positions: [Position],
  placed: [Position?],
  first: Position,
  second: Position,
) -> [Position] {
  require positions.size == placed.size
  claim result.size == positions.size
  claim every index in 0..positions.size {
    result[index]
      == if placed[index] is not none {
        positions[index]
      } else if positions[index] == first {
        second
      } else if positions[index] == second {
        first
      } else {
        positions[index]
      }
  }

  if positions.size == 0 { return [] }
  last = positions.size - 1
  now = if placed[last] is not none {
    positions[last]
  } else if positions[last] == first {
    second
  } else if positions[last] == second {
    first
  } else {
    positions[last]
  }

  traded(positions[..last], placed[..last], first, second) + [now]
}

// A way to finish from `second` would give a way to finish from `first`, by trading the two.
proof fn dead_end_carries_over(
  talkgroups: [Talkgroup],
  placed: [Position?],
  index: Int,
  first: Position,
  second: Position,
) {
  require is_graph(talkgroups), 0 <= index < placed.size, placed[index] is none
  require are_alike(talkgroups, placed, first, second),
    is_dead_end(talkgroups, placed, index, first)
  claim is_dead_end(talkgroups, placed, index, second)

  spec at_second = placed.with_item_at(index, some(second))
  prove every positions: List<Position> { not finishes(positions, talkgroups, at_second) } by {
    if finishes(positions, talkgroups, at_second) {
      trading_finishes(positions, talkgroups, placed, first, second)
      spec other = traded(positions, placed, first, second)
      prove finishes(other, talkgroups, placed.with_item_at(index, some(first)))
    }
  }
}

proof fn trading_finishes(
  positions: [Position],
  talkgroups: [Talkgroup],
  placed: [Position?],
  first: Position,
  second: Position,
) {
  require is_graph(talkgroups), finishes(positions, talkgroups, placed)
  require are_alike(talkgroups, placed, first, second)
  claim finishes(traded(positions, placed, first, second), talkgroups, placed)

  // The trade keeps each unplaced talkgroup clear of its placed neighbors.
  prove every index in 0..placed.size {
    if placed[index] is none {
      is_open(talkgroups, placed, index, traded(positions, placed, first, second)[index])
    }
  }
}

// With at most fifteen others, one of the sixteen positions is always left.
proof fn one_is_open(talkgroups: [Talkgroup], placed: [Position?], index: Int) {
  require is_graph(talkgroups), 0 <= index < placed.size == talkgroups.size, placed[index] is none
  claim not is_roomy(talkgroups)
    or any position: Position { is_open(talkgroups, placed, index, position) }

  if is_roomy(talkgroups)
      and every position: Position { not is_open(talkgroups, placed, index, position) } {
    spec numbers = placed.map(each => if each is some(position) { Int(position) } else { 0 })

    pigeonhole(range_list(0, 17), number => number, numbers)
  }
}
