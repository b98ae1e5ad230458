// Why a zone's talkgroups only move if they have to.
part of zones

// Among the radio's shared talkgroups in its zone, `pinned` has the position and no other does.
pub spec fn make_way(
  positions: Positions,
  listed: [read Channel],
  pinned: Channel,
  position: Position,
) -> Bool {
  every ours in listed {
    if ours.is_shared and ours.zone == pinned.zone {
      (positions.get(ours.key) == position) == (ours.key == pinned.key)
    }
  }
}

// Only holds, neighbors and barred positions may differ.
spec fn Zone.is_the_same_but_for_rules(self, before: Zone) -> Bool {
  @name == before.name
    and @keys == before.keys
    and identical(@indexes, before.indexes)
    and @has_changed_zone == before.has_changed_zone
    and every index in 0..@keys.size {
      @talkgroups[index].wanted == before.talkgroups[index].wanted
        and @talkgroups[index].is_new == before.talkgroups[index].is_new
    }
}

// It was in this zone before, so people have learned where it is.
spec fn Zone.is_settled(self, index: Int) -> Bool {
  0 <= index < @talkgroups.size and not @talkgroups[index].is_new and not @has_changed_zone[index]
}

// Each settled talkgroup that `other` leaves where it was, `positions` does too.
spec fn Zone.keeps_as_many(self, positions: [Position], other: [Position]) -> Bool {
  positions.size == other.size == @talkgroups.size and every index in 0..@talkgroups.size {
    if @is_settled(index) and other[index] == @talkgroups[index].wanted {
      positions[index] == @talkgroups[index].wanted
    }
  }
}

// No other answer leaves in place all that this one does, and one more.
spec fn Zone.has_no_needless_move(self, positions: [Position]) -> Bool {
  every other: List<Position> {
    if solves(other, @talkgroups) and @keeps_as_many(other, positions) {
      @keeps_as_many(positions, other)
    }
  }
}

// These are the zone's talkgroups, but for holds on some that have had their turns.
spec fn Zone.only_holds(self, talkgroups: [Talkgroup], done: [Size]) -> Bool {
  talkgroups.size == @talkgroups.size and every index in 0..talkgroups.size {
    talkgroups[index] == @talkgroups[index]
      or (talkgroups[index] == Talkgroup { ..@talkgroups[index], is_held: true }
        and not talkgroups[index].is_new
        and done.has(Size(index)))
  }
}

// It can't stay where it was, along with the settled talkgroups that are held so far.
spec fn Zone.has_to_move(self, moved: Size, talkgroups: [Talkgroup]) -> Bool {
  moved < talkgroups.size == @talkgroups.size and every other: List<Position> {
    if solves(other, @talkgroups) and other[moved] == @talkgroups[moved].wanted {
      any index in 0..talkgroups.size {
        @is_settled(index)
          and talkgroups[index].is_held
          and other[index] != @talkgroups[index].wanted
      }
    }
  }
}

spec fn Zone.as_list(self, positions: Positions) -> [Position] {
  @keys.map(key => positions.get(key) else Position(1))
}

proof fn least_moved_by_key(
  zone: Zone,
  found: [Position],
  positions: Positions,
  previous: Map<Text, Place>,
) {
  require zone.follows(previous), zone.has_no_needless_move(found), found.size == zone.keys.size
  require every index in 0..found.size { positions.get(zone.keys[index]) == found[index] }
  claim zone.is_least_moved(positions, previous)

  prove every other: Positions {
    if zone.allows(other) and every key, _ in zone.indexes {
      not zone.leaves(key, positions, previous) or zone.leaves(key, other, previous)
    } {
      every key, _ in zone.indexes {
        not zone.leaves(key, other, previous) or zone.leaves(key, positions, previous)
      }
    }
  } by {
    prove solves(zone.as_list(other), zone.talkgroups)
  }
}

pub proof fn other_keys_are_ignored(
  zone: Zone,
  first: Positions,
  second: Positions,
  previous: Map<Text, Place>,
) {
  require every key, _ in zone.indexes { first.get(key) == second.get(key) }
  claim zone.allows(first) == zone.allows(second)
  claim zone.is_least_moved(first, previous) == zone.is_least_moved(second, previous)
}
