// One zone's shared talkgroups across the county, and which of them have to move.
import ./channels { Channel, Position }
import ./knob_search { Talkgroup }
import ./layouts { Place }

// How many dead ends a search may meet. A count, unlike a time limit, gives the same answer on
// every machine.
const patience_per_search = 20_000

// The lists have an item for each talkgroup.
pub type Zone {
  pub readonly name: Text,
  pub readonly indexes: Map<Text, Size> = Map(),  // by key
  talkgroups: List<Talkgroup> = [],
  carrier_counts: List<Int> = [],
  has_changed_zone: List<Bool> = [],
  keys: ProofOnly<List<Text>> = proof_only([]),
}
  claim knob_search.is_graph(@talkgroups)
  claim @keys.size == @talkgroups.size == @has_changed_zone.size == @carrier_counts.size
  claim every index in 0..@keys.size { @indexes.get(@keys[index]) == Size(index) }
  claim every key, index in @indexes { index < @keys.size and @keys[index] == key }

pub fn Zone.new(name: Str) -> Zone { Zone { name } }

// Adds the channels that one radio has in this zone.
pub fn Zone.add(edit self, members: [read Channel], is_kept: Bool, previous: Map<Text, Place>) {
  proved require members.all_distinct(channel => channel.key)

  var together = List<Size>()
  for offset, channel in members {
    invariant every other in together {
      other < @keys.size and any earlier in members[..offset] { earlier.key == @keys[other] }
    }

    if not channel.is_shared { continue }
    index = @index_of(channel.key, Position(offset + 1), previous)
    @carrier_counts[index] += 1
    if is_kept { @talkgroups[index].is_held = true }
    @keep_apart(index, together)
    together.push(index)
  }
}

// Adds the talkgroup if no radio so far has carried it.
fn Zone.index_of(edit self, key: Str, listed_at: Position, previous: Map<Text, Place>) -> Size {
  claim result < @keys.size and @keys[result] == key and (old @keys).is_prefix_of(@keys)

  if @indexes.get(key) is some(index) { return index }
  was = previous.get(key)
  wanted = was?.position else listed_at
  @indexes[key] = @talkgroups.size
  @keys = proof_only(@keys + [key])
  @talkgroups.push(Talkgroup { wanted, is_new: was is none, is_held: false, neighbors: [] })
  @carrier_counts.push(0)
  @has_changed_zone.push(was is some(place) and place.zone != @name)
  @talkgroups.size - 1
}

fn Zone.keep_apart(edit self, index: Size, others: [Size]) {
  proved require index < @keys.size
    and every other in others { other < @keys.size and other != index }
  claim @keys == old @keys

  for other in others {
    invariant knob_search.is_graph(@talkgroups) and @talkgroups.size == @keys.size

    @talkgroups[index].neighbors.push_unique(other)
    @talkgroups[other].neighbors.push_unique(index)
  }
}

pub fn Zone.solve(self) -> List<Position> {
  var patience: Size = patience_per_search
  unmoved = @talkgroups.map(each => Talkgroup { ..each, is_held: not each.is_new })
  knob_search.find(unmoved, edit patience) catch _ { @solve_by_moving() }
}

// Starts from any answer, and then holds one talkgroup after another where it was, if the rest
// still fit. Those that most agencies carry go first, since moving one reprograms all their radios.
// But those that come from another zone go last, since people have to learn them again anyway.
fn Zone.solve_by_moving(self) -> List<Position> {
  var talkgroups = copy @talkgroups, patience: Size = patience_per_search
  var best = knob_search.find(talkgroups, edit patience)
  patience = patience_per_search
  turns = @indexes.values().sorted_by(index => (@has_changed_zone[index], -@carrier_counts[index]))
  for index in turns {
    invariant knob_search.is_graph(talkgroups)

    if talkgroups[index].is_new or talkgroups[index].is_held { continue }
    talkgroups[index].is_held = true
    if best[index] == talkgroups[index].wanted { continue }
    best = knob_search.find(talkgroups, edit patience) catch _ {
      talkgroups[index].is_held = false
      continue
    }
  }

  best
}
