// One zone's shared talkgroups across the county, and which of them have to move.
part proofs/zones

import ./channels { Channel, Position, Positions, positions_per_zone }
import ./knob_search { Talkgroup, solves }
import ./layouts { Place }

// How many dead ends a search may meet. A count, unlike a time limit, gives the same answer on
// every machine.
const patience_per_search = 20_000

// The lists have an item for each talkgroup.
pub type Zone {
  pub readonly name: Text,
  pub readonly indexes: Map<Text, Size> = Map(),  // by key
  talkgroups: List<Talkgroup> = [],
  carrier_counts: List<Int> = [],
  has_changed_zone: List<Bool> = [],
  keys: ProofOnly<List<Text>> = proof_only([]),
}
  claim knob_search.is_graph(@talkgroups)
  claim @keys.size == @talkgroups.size == @has_changed_zone.size == @carrier_counts.size
  claim every index in 0..@keys.size { @indexes.get(@keys[index]) == Size(index) }
  claim every key, index in @indexes { index < @keys.size and @keys[index] == key }
  claim every talkgroup in @talkgroups { not (talkgroup.is_held and talkgroup.is_new) }

pub fn Zone.new(name: Str) -> Zone { Zone { name } }

// What it says of each talkgroup's past is what `previous` says.
pub spec fn Zone.follows(self, previous: Map<Text, Place>) -> Bool {
  every index in 0..@keys.size {
    if previous.get(@keys[index]) is some(was) {
      not @talkgroups[index].is_new
        and @talkgroups[index].wanted == was.position
        and @has_changed_zone[index] == (was.zone != @name)
    } else {
      @talkgroups[index].is_new
    }
  }
}

// One radio could have these positions. If its layout is kept, they have to be the previous ones.
pub spec fn suit(
  positions: Positions,
  listed: [read Channel],
  is_kept: Bool,
  previous: Map<Text, Place>,
) -> Bool {
  every ours in listed {
    if ours.is_shared {
      positions.has(ours.key)
        and (not is_kept or positions.get(ours.key) == previous.get(ours.key)?.position)
        and every other in listed {
          if other.is_shared and other.zone == ours.zone and other.key != ours.key {
            positions.get(other.key) != positions.get(ours.key)
          }
        }
    }
  }
}

// One radio's shared talkgroups are where it fixes them, and not where it fixes anything else.
pub spec fn respect(positions: Positions, listed: [read Channel], fixed: Positions) -> Bool {
  every pinned in listed {
    if fixed.get(pinned.key) is some(position) { make_way(positions, listed, pinned, position) }
  }
}

// The positions meet all that this zone has been told.
pub spec fn Zone.allows(self, positions: Positions) -> Bool {
  every index in 0..@keys.size {
    positions.get(@keys[index]) is some(position)
      and not @talkgroups[index].is_barred[position]
      and (not @talkgroups[index].is_held
        or positions.get(@keys[index]) == @talkgroups[index].wanted)
      and every other in @talkgroups[index].neighbors {
        other < @keys.size and positions.get(@keys[other]) != positions.get(@keys[index])
      }
  }
}

// Adds the channels that one radio has in this zone.
pub fn Zone.add(edit self, members: [read Channel], is_kept: Bool, previous: Map<Text, Place>) {
  proved require members.all_distinct(channel => channel.key)
  proved require @follows(previous) and every channel in members { channel.zone == @name }
  proved require every channel in members {
    not is_kept or not channel.is_shared or previous.has(channel.key)
  }

  claim @follows(previous) and @name == old @name
  claim every key: Text {
    @indexes.has(key)
      == ((old @indexes).has(key)
        or any channel in members { channel.is_shared and channel.key == key })
  }

  claim every positions: Positions {
    @allows(positions)
      == ((old self).allows(positions) and suit(positions, members, is_kept, previous))
  }

  var together = List<Size>()
  for offset, channel in members {
    invariant every other in together {
      other < @keys.size
        and any earlier in members[..offset] { earlier.is_shared and earlier.key == @keys[other] }
    }

    invariant every earlier in members[..offset] {
      not earlier.is_shared or any other in together { @keys[other] == earlier.key }
    }

    invariant every positions: Positions {
      @allows(positions)
        == ((old self).allows(positions) and suit(positions, members[..offset], is_kept, previous))
    }

    if not channel.is_shared { continue }
    index = @index_of(channel.key, Position(offset + 1), previous)
    @add_carrier(index, is_kept)
    @keep_apart(index, together)
    together.push(index)
  }
}

// Adds the talkgroup if no radio so far has carried it.
fn Zone.index_of(edit self, key: Str, listed_at: Position, previous: Map<Text, Place>) -> Size {
  proved require @follows(previous)
  claim @follows(previous) and @name == old @name
  claim result < @keys.size and @keys[result] == key and (old @keys).is_prefix_of(@keys)
  claim every other: Text {
    @indexes.has(other) == (other == key or (old @indexes).has(other))
  }

  claim every positions: Positions {
    @allows(positions) == ((old self).allows(positions) and positions.has(key))
  }

  if @indexes.get(key) is some(index) { return index }
  was = previous.get(key)
  wanted = was?.position else listed_at
  @indexes[key] = @talkgroups.size
  @keys = proof_only(@keys + [key])
  @talkgroups.push(Talkgroup { wanted, is_new: was is none, is_held: false, neighbors: [] })
  @carrier_counts.push(0)
  @has_changed_zone.push(was is some(place) and place.zone != @name)
  @talkgroups.size - 1
}

fn Zone.add_carrier(edit self, index: Size, is_kept: Bool) {
  proved require index < @keys.size and not (is_kept and @talkgroups[index].is_new)
  claim @is_the_same_but_for_rules(old self)
  claim every positions: Positions {
    @allows(positions)
      == ((old self).allows(positions)
        and (not is_kept or positions.get(@keys[index]) == @talkgroups[index].wanted))
  }

  @carrier_counts[index] += 1
  if is_kept { @talkgroups[index].is_held = true }
}

fn Zone.keep_apart(edit self, index: Size, others: [Size]) {
  proved require index < @keys.size
    and every other in others { other < @keys.size and other != index }
  claim @is_the_same_but_for_rules(old self)
  claim every positions: Positions {
    @allows(positions)
      == ((old self).allows(positions)
        and every other in others { positions.get(@keys[other]) != positions.get(@keys[index]) })
  }

  for at, other in others {
    invariant knob_search.is_graph(@talkgroups) and @talkgroups.size == @keys.size
    invariant every first in 0..@keys.size {
      @talkgroups[first]
          == Talkgroup { ..(old @talkgroups)[first], neighbors: @talkgroups[first].neighbors }
        and every second: Size {
          @talkgroups[first].neighbors.has(second)
            == ((old @talkgroups)[first].neighbors.has(second)
              or (first == index and others[..at].has(second))
              or (second == index and others[..at].has(Size(first))))
        }
    }

    @talkgroups[index].neighbors.push_unique(other)
    @talkgroups[other].neighbors.push_unique(index)
  }
}

// Takes in the positions that one radio fixes in this zone, once its channels have been added.
pub fn Zone.fix(edit self, members: [read Channel], fixed: Positions) {
  proved require every channel in members {
    channel.zone == @name and (not channel.is_shared or @indexes.has(channel.key))
  }

  claim @is_the_same_but_for_rules(old self)
  claim every positions: Positions {
    @allows(positions) == ((old self).allows(positions) and respect(positions, members, fixed))
  }

  for at, pinned in members {
    invariant every positions: Positions {
      @allows(positions)
        == ((old self).allows(positions) and every done in members[..at] {
          if fixed.get(done.key) is some(position) { make_way(positions, members, done, position) }
        })
    }

    if fixed.get(pinned.key) is some(position) { @reserve(position, pinned, members) }
  }
}

// No other talkgroup on the radio can have the position, and `pinned` can have no other.
fn Zone.reserve(edit self, position: Position, pinned: Channel, members: [read Channel]) {
  proved require pinned.zone == @name and every channel in members {
    channel.zone == @name and (not channel.is_shared or @indexes.has(channel.key))
  }

  claim @is_the_same_but_for_rules(old self)
  claim every positions: Positions {
    @allows(positions)
      == ((old self).allows(positions) and make_way(positions, members, pinned, position))
  }

  for channel in members {
    if not channel.is_shared { continue }
    index = @indexes[channel.key]
    if channel.key == pinned.key { @bar_all_but(index, position) } else { @bar(index, position) }
  }
}

fn Zone.bar_all_but(edit self, index: Size, position: Position) {
  proved require index < @keys.size
  claim @is_the_same_but_for_rules(old self)
  claim every positions: Positions {
    @allows(positions) == ((old self).allows(positions) and positions.get(@keys[index]) == position)
  }

  for other in 1..=positions_per_zone {
    if other != position { @bar(index, other) }
  }
}

fn Zone.bar(edit self, index: Size, position: Position) {
  proved require index < @keys.size
  claim @is_the_same_but_for_rules(old self)
  claim every positions: Positions {
    @allows(positions) == ((old self).allows(positions) and positions.get(@keys[index]) != position)
  }

  @talkgroups[index].is_barred[position] = true
}

// The talkgroup was in this zone before, at the position that it's given.
pub spec fn Zone.leaves(self, key: Text, positions: Positions, previous: Map<Text, Place>) -> Bool {
  previous.get(key) is some(was) and was.zone == @name and positions.get(key) == was.position
}

// No other positions that the zone allows leave in place all that these do, and one more.
pub spec fn Zone.is_least_moved(self, positions: Positions, previous: Map<Text, Place>) -> Bool {
  every other: Positions {
    if @allows(other) and every key, _ in @indexes {
      not @leaves(key, positions, previous) or @leaves(key, other, previous)
    } {
      every key, _ in @indexes {
        not @leaves(key, other, previous) or @leaves(key, positions, previous)
      }
    }
  }
}

// Adds a position for each of the zone's talkgroups.
pub fn Zone.place(self, edit positions: Positions, previous: ProofOnly<Map<Text, Place>>) {
  proved require @follows(previous)
  claim every key: Text {
    @indexes.has(key) or positions.get(key) == (old positions).get(key)
  }

  claim if succeeds { @allows(positions) }
  claim if succeeds and not knob_search.has_given_up() { @is_least_moved(positions, previous) }
  claim if fails :impossible {
    every other: Positions { not @allows(other) }
  }

  claim if fails :gave_up { knob_search.has_given_up() }

  prove every other: Positions { not @allows(other) or solves(@as_list(other), @talkgroups) }
  found = @solve()
  for key, index in @indexes {
    invariant every other: Text {
      positions.get(other)
        == if @indexes.get(other) is some(done) and not _rest.has(other) {
          some(found[done])
        } else {
          (old positions).get(other)
        }
    }

    positions[key] = found[index]
  }

  prove every index in 0..@keys.size { positions.get(@keys[index]) == found[index] }
  prove if not knob_search.has_given_up() { @is_least_moved(positions, previous) } by {
    least_moved_by_key(self, found, positions, previous)
  }
}

fn Zone.solve(self) -> List<Position> {
  claim if succeeds { solves(result, @talkgroups) }
  claim if succeeds and not knob_search.has_given_up() { @has_no_needless_move(result) }
  claim if fails :impossible {
    every positions: List<Position> { not solves(positions, @talkgroups) }
  }

  claim if fails :gave_up { knob_search.has_given_up() }

  var patience: Size = patience_per_search
  unmoved = @talkgroups.map(each => Talkgroup { ..each, is_held: not each.is_new })
  knob_search.find(unmoved, edit patience) catch _ { @solve_by_moving() }
}

// Starts from any answer, and then holds one talkgroup after another where it was, if the rest
// still fit. Those that most agencies carry go first, since moving one reprograms all their radios.
// But those that come from another zone go last, since people have to learn them again anyway.
fn Zone.solve_by_moving(self) -> List<Position> {
  claim if succeeds { solves(result, @talkgroups) }
  claim if succeeds and not knob_search.has_given_up() { @has_no_needless_move(result) }
  claim if fails :impossible {
    every positions: List<Position> { not solves(positions, @talkgroups) }
  }

  claim if fails :gave_up { knob_search.has_given_up() }

  var talkgroups = copy @talkgroups, patience: Size = patience_per_search
  var best = knob_search.find(talkgroups, edit patience)
  patience = patience_per_search
  turns = @order_of_turns()
  for at, index in turns {
    invariant @only_holds(talkgroups, turns[..at]) and solves(best, talkgroups)
    invariant knob_search.has_given_up() or every done in turns[..at] {
      not @is_settled(done) or talkgroups[done].is_held or @has_to_move(done, talkgroups)
    }

    if talkgroups[index].is_new or talkgroups[index].is_held { continue }
    talkgroups[index].is_held = true
    if best[index] == talkgroups[index].wanted { continue }
    best = knob_search.find(talkgroups, edit patience) catch _ {
      talkgroups[index].is_held = false
      continue
    }
  }

  best
}

fn Zone.order_of_turns(self) -> List<Size> {
  claim every index in result { index < @talkgroups.size }
  claim every index in 0..@talkgroups.size { result.has(Size(index)) }
  claim every later in 0..result.size {
    every earlier in 0..later {
      not @has_changed_zone[result[earlier]] or @has_changed_zone[result[later]]
    }
  }

  List
    .filled_by(@talkgroups.size, index => Size(index))
    .sorted_by(index => (@has_changed_zone[index], -@carrier_counts[index]))
}
