// Finds positions for one zone's shared talkgroups, so that no radio has two at the same one.
//
// That's graph coloring with sixteen colors. A zone can have more than sixteen talkgroups across
// the county, since two that no radio carries together can use the same position.
import ./channels { Position, positions_per_zone }

pub data Talkgroup {
  // Where it is now, or for a new talkgroup, where a template lists it.
  wanted: Position,
  is_new: Bool,
  // A held talkgroup has to be where it's wanted.
  is_held: Bool,
  // The indexes of the other talkgroups that some radio carries along with this one.
  neighbors: List<Size>,
}

pub type NoPositions = impossible | gave_up

// Returns a position for each talkgroup. Coloring can take exponential time, so every dead end uses
// up one unit of `patience`, and the search gives up when there's none left.
pub fn find(talkgroups: [Talkgroup], edit patience: Size) -> List<Position> {
  var search = Search.new(talkgroups)
  for index, talkgroup in talkgroups {
    if not talkgroup.is_held { continue }
    if not search.can_go(index, talkgroup.wanted) { fail NoPositions.impossible }
    search.place(index, talkgroup.wanted)
  }

  if not search.place_the_rest(edit patience) { fail NoPositions.impossible }
  search.nodes.map(node => node.position else panic("the search placed every talkgroup"))
}

// The search's state for one talkgroup. Its arrays are indexed by position, so 0 is unused.
data Node {
  position: Position? = none,
  neighbors_at: [Int; 17] = [0; 17],
  free_positions: Int = positions_per_zone,
  unplaced_neighbors: Int,
}

type Search { talkgroups: [Talkgroup], nodes: List<Node> }

fn Search.new(talkgroups: [Talkgroup]) -> Search {
  nodes = talkgroups.map(talkgroup => Node { unplaced_neighbors: talkgroup.neighbors.size })
  Search { talkgroups, nodes }
}

fn Search.can_go(self, index: Size, position: Position) -> Bool {
  @nodes[index].neighbors_at[position] == 0
}

fn Search.place(edit self, index: Size, position: Position) {
  @nodes[index].position = position
  for neighbor in @talkgroups[index].neighbors {
    edit node = @nodes[neighbor]
    if node.neighbors_at[position] == 0 { node.free_positions -= 1 }
    node.neighbors_at[position] += 1
    node.unplaced_neighbors -= 1
  }
}

fn Search.take_back(edit self, index: Size, position: Position) {
  @nodes[index].position = none
  for neighbor in @talkgroups[index].neighbors {
    edit node = @nodes[neighbor]
    node.neighbors_at[position] -= 1
    if node.neighbors_at[position] == 0 { node.free_positions += 1 }
    node.unplaced_neighbors += 1
  }
}

// Returns false, and leaves the search as it was, if the rest can't be placed.
fn Search.place_the_rest(edit self, edit patience: Size) -> Bool {
  index = @hardest_unplaced() else return true
  var tried = List<Position>()
  for position in @choices(index) {
    if tried.any(failed => @are_interchangeable(failed, position)) { continue }
    @place(index, position)
    if @place_the_rest(edit patience) { return true }
    @take_back(index, position)
    tried.push(position)
    if patience == 0 { fail NoPositions.gave_up }
    patience -= 1
  }

  false
}

// A talkgroup with more free positions than unplaced neighbors will fit whatever they do, so those
// go last. Among the others, starting with the fewest choices finds a dead end soonest.
fn Search.hardest_unplaced(self) -> Size? {
  index = try @nodes.find_min_by(node => {
    is_sure_to_fit = node.free_positions > node.unplaced_neighbors
    (node.position is not none, is_sure_to_fit, node.free_positions, -node.unplaced_neighbors)
  })

  if @nodes[index].position is none { index } else { none }
}

// Returns the positions that a talkgroup could take, best first. Unless it's staying where it is,
// it prefers one that no other talkgroup has, so that nothing has to move when an agency later adds
// both.
fn Search.choices(self, index: Size) -> List<Position> {
  var is_taken = [false; 17], is_wanted = [false; 17]
  for other, node in @nodes {
    if node.position is some(position) { is_taken[position] = true }
    is_wanted[@talkgroups[other].wanted] = true
  }

  var free = List<Position>()
  for position in 1..=positions_per_zone {
    if @can_go(index, position) { free.push(position) }
  }

  talkgroup = @talkgroups[index]
  free.sorted_by(position => {
    stays = position == talkgroup.wanted and not talkgroup.is_new
    (not stays, is_taken[position], position != talkgroup.wanted, is_wanted[position])
  })
}

// If two positions are open to the same unplaced talkgroups, a dead end at one is a dead end at the
// other. Without this, ruling out seventeen talkgroups that all meet would take 16! steps.
fn Search.are_interchangeable(self, first: Position, second: Position) -> Bool {
  @nodes.all(node => {
    node.position is not none or (node.neighbors_at[first] == 0) == (node.neighbors_at[second] == 0)
  })
}
