// Finds positions for one zone's shared talkgroups, so that no radio has two at the same one.
//
// That's graph coloring with sixteen colors. A zone can have more than sixteen talkgroups across
// the county, since two that no radio carries together can use the same position.
part proofs/knob_search

import ./channels { Position, positions_per_zone }

// The size of an array that's indexed by position. Its item 0 is unused.
const position_array_size = positions_per_zone + 1

pub data Talkgroup {
  // Where it is now, or for a new talkgroup, where a template lists it.
  wanted: Position,
  is_new: Bool,
  // A held talkgroup has to be where it's wanted.
  is_held: Bool,
  // The indexes of the other talkgroups that some radio carries along with this one.
  neighbors: List<Size>,
  // The positions that it can't have, wherever the others are.
  is_barred: [Bool; position_array_size] = [false; position_array_size],
}

pub type NoPositions = impossible | gave_up

// Each talkgroup's neighbors are other talkgroups, which have it as a neighbor too.
pub spec fn is_graph(talkgroups: [Talkgroup]) -> Bool {
  every index in 0..talkgroups.size {
    every other in talkgroups[index].neighbors {
      other < talkgroups.size and other != index and talkgroups[other].neighbors.has(Size(index))
    }
  }
}

// Held talkgroups are where they're wanted, none is where it's barred, and no two neighbors have
// one position.
pub spec fn solves(positions: [Position], talkgroups: [Talkgroup]) -> Bool {
  positions.size == talkgroups.size and every index in 0..talkgroups.size {
    (not talkgroups[index].is_held or positions[index] == talkgroups[index].wanted)
      and not talkgroups[index].is_barred[positions[index]]
      and every other in talkgroups[index].neighbors {
        other < positions.size and positions[other] != positions[index]
      }
  }
}

// There's a position for each talkgroup, and each may have any of them.
spec fn is_roomy(talkgroups: [Talkgroup]) -> Bool {
  talkgroups.size <= 16 and every talkgroup in talkgroups {
    every position: Position { not talkgroup.is_barred[position] }
  }
}

// Some search has run out of patience, during the call that a claim is about.
pub spec fn has_given_up() -> Bool { find failed :gave_up }

// Returns a position for each talkgroup. Coloring can take exponential time, so every dead end uses
// up one unit of `patience`, and the search gives up when there's none left.
pub fn find(talkgroups: [Talkgroup], edit patience: Size) -> List<Position> {
  proved require is_graph(talkgroups)
  claim if succeeds { solves(result, talkgroups) }
  claim if fails :impossible {
    every positions: List<Position> { not solves(positions, talkgroups) }
  }

  claim if fails :gave_up {
    patience == 0
      and not is_roomy(talkgroups)
      and talkgroups.any(talkgroup => not talkgroup.is_held)
  }

  var search = Search.new(talkgroups)
  for index, talkgroup in talkgroups {
    invariant every other in 0..talkgroups.size {
      search.placed()[other]
        == if other < index and talkgroups[other].is_held {
          some(talkgroups[other].wanted)
        } else {
          none
        }
    }

    if not talkgroup.is_held { continue }
    if not search.can_go(index, talkgroup.wanted) { fail NoPositions.impossible }
    search.place(index, talkgroup.wanted)
  }

  if not search.place_the_rest(edit patience) { fail NoPositions.impossible }
  search.nodes.map(node => node.position else panic("the search placed every talkgroup"))
}

// The search's state for one talkgroup.
data Node {
  position: Position? = none,
  neighbors_at: [Int; position_array_size] = [0; position_array_size],
  free_positions: Int = positions_per_zone,
  unplaced_neighbors: Int,
}

// A barred position counts as one that a neighbor has, and never leaves.
fn Node.new(talkgroup: Talkgroup) -> Node {
  claim result.position is none
  claim every position: Position {
    result.neighbors_at[position] == if talkgroup.is_barred[position] { 1 } else { 0 }
  }

  var node = Node { unplaced_neighbors: talkgroup.neighbors.size }
  for position in 1..=positions_per_zone {
    if not talkgroup.is_barred[position] { continue }
    node.neighbors_at[position] = 1
    node.free_positions -= 1
  }

  node
}

type Search { talkgroups: [Talkgroup], nodes: List<Node> }

fn Search.new(talkgroups: [Talkgroup]) -> Search {
  claim result.talkgroups == talkgroups
  claim every position in result.placed() { position is none }
  claim if is_graph(talkgroups) { result.is_sound() }

  Search { talkgroups, nodes: talkgroups.map(Node.new) }
}

fn Search.can_go(self, index: Size, position: Position) -> Bool {
  proved require @is_sound() and index < @nodes.size
  claim result == is_open(@talkgroups, @placed(), index, position)

  proof zero_means_open(self, index, position)
  @nodes[index].neighbors_at[position] == 0
}

fn Search.place(edit self, index: Size, position: Position) {
  proved require @is_sound() and index < @nodes.size and @placed()[index] is none
  proved require is_open(@talkgroups, @placed(), index, position)
  claim @is_sound() and @talkgroups == old @talkgroups
  claim @placed() == (old self).placed().with_item_at(index, some(position))

  @nodes[index].position = position
  spec start = @nodes
  for at, neighbor in @talkgroups[index].neighbors {
    invariant is_recounted(@nodes, start, @talkgroups[index].neighbors[..at], position, 1)

    edit node = @nodes[neighbor]
    if node.neighbors_at[position] == 0 { node.free_positions -= 1 }
    node.neighbors_at[position] += 1
    node.unplaced_neighbors -= 1
  }

  prove @placed() == (old self).placed().with_item_at(index, some(position))
  proof tallies_follow(@talkgroups, (old self).placed(), index, some(position))
}

fn Search.take_back(edit self, index: Size, position: Position) {
  proved require @is_sound() and index < @nodes.size and @placed()[index] == position
  claim @is_sound() and @talkgroups == old @talkgroups
  claim @placed() == (old self).placed().with_item_at(index, none)

  @nodes[index].position = none
  spec start = @nodes
  for at, neighbor in @talkgroups[index].neighbors {
    invariant is_recounted(@nodes, start, @talkgroups[index].neighbors[..at], position, -1)

    edit node = @nodes[neighbor]
    node.neighbors_at[position] -= 1
    if node.neighbors_at[position] == 0 { node.free_positions += 1 }
    node.unplaced_neighbors += 1
  }

  prove @placed() == (old self).placed().with_item_at(index, none)
  proof tallies_follow(@talkgroups, (old self).placed(), index, none)
}

// Returns false, and leaves the search as it was, if the rest can't be placed.
fn Search.place_the_rest(edit self, edit patience: Size) -> Bool {
  proved require @is_sound()
  claim if succeeds { @is_sound() and @talkgroups == old @talkgroups }
  claim if succeeds and result { completes(@placed(), (old self).placed()) }
  claim if succeeds and not result {
    @placed() == (old self).placed() and not can_be_finished(@talkgroups, @placed())
  }

  claim if fails {
    fails NoPositions.gave_up and patience == 0 and (old self).placed().has(none)
  }

  claim if is_roomy(old @talkgroups) { succeeds and result }

  index = @hardest_unplaced() else return true
  spec start = @placed()
  var tried = List<Position>()
  choices = @choices(index)
  proof one_is_open(@talkgroups, start, index)
  for at, position in choices {
    invariant not is_roomy(@talkgroups) or (at == 0 and tried.is_empty())
    invariant @is_sound() and @talkgroups == old @talkgroups and @placed() == start
    invariant every failed in tried { is_dead_end(@talkgroups, start, index, failed) }
    invariant every failed in choices[..at] { is_dead_end(@talkgroups, start, index, failed) }

    if tried.first_where(failed => @are_interchangeable(failed, position)) is some(failed) {
      proof dead_end_carries_over(@talkgroups, start, index, failed, position)
      continue
    }

    @place(index, position)
    if @place_the_rest(edit patience) { return true }
    @take_back(index, position)
    tried.push(position)
    if patience == 0 { fail NoPositions.gave_up }
    patience -= 1
  }

  // Any way to finish would put this talkgroup at one of the positions that were tried.
  proof all_dead_ends(@talkgroups, start, index)
  false
}

// A talkgroup with more free positions than unplaced neighbors will fit whatever they do, so those
// go last. Among the others, starting with the fewest choices finds a dead end soonest.
fn Search.hardest_unplaced(self) -> Size? {
  claim if result is some(found) { found < @nodes.size and @placed()[found] is none }
  claim if result is none {
    every position in @placed() { position is not none }
  }

  index = try @nodes.find_min_by(node => {
    is_sure_to_fit = node.free_positions > node.unplaced_neighbors
    (node.position is not none, is_sure_to_fit, node.free_positions, -node.unplaced_neighbors)
  })

  if @nodes[index].position is none { index } else { none }
}

// Returns the positions that a talkgroup could take, best first. Unless it's staying where it is,
// it prefers one that no other talkgroup has, so that nothing has to move when an agency later adds
// both.
fn Search.choices(self, index: Size) -> List<Position> {
  proved require @is_sound() and index < @nodes.size
  claim every position: Position {
    result.has(position) == is_open(@talkgroups, @placed(), index, position)
  }

  var is_taken = [false; position_array_size], is_wanted = [false; position_array_size]
  for other, node in @nodes {
    if node.position is some(position) { is_taken[position] = true }
    is_wanted[@talkgroups[other].wanted] = true
  }

  var free = List<Position>()
  for position in 1..=positions_per_zone {
    if @can_go(index, position) { free.push(position) }
  }

  talkgroup = @talkgroups[index]
  free.sorted_by(position => {
    stays = position == talkgroup.wanted and not talkgroup.is_new
    (not stays, is_taken[position], position != talkgroup.wanted, is_wanted[position])
  })
}

// If two positions are open to the same unplaced talkgroups, a dead end at one is a dead end at the
// other. Without this, ruling out seventeen talkgroups that all meet would take 16! steps.
fn Search.are_interchangeable(self, first: Position, second: Position) -> Bool {
  proved require @is_sound()
  claim if result { are_alike(@talkgroups, @placed(), first, second) }

  prove every index in 0..@nodes.size {
    (@nodes[index].neighbors_at[first] == 0) == is_open(@talkgroups, @placed(), index, first)
      and (@nodes[index].neighbors_at[second] == 0)
        == is_open(@talkgroups, @placed(), index, second)
  } by {
    zero_means_open(self, index, first)
  }

  @nodes.all(node => {
    node.position is not none or (node.neighbors_at[first] == 0) == (node.neighbors_at[second] == 0)
  })
}
