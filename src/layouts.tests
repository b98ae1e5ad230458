fn own(name: Str, zone: Str, position: Position) -> Slot {
  Slot { channel: Channel(name, zone, false), position }
}

fn common(name: Str, zone: Str, position: Position) -> Slot {
  Slot { channel: Channel(name, zone, true), position }
}

fn county_of(fire: Slot, sheriff: Slot) -> County {
  var layouts = Map<Text, Layout>()
  layouts["fire"] = Layout.of([fire]) else panic("one slot can't be a repeat")
  layouts["sheriff"] = Layout.of([sheriff]) else panic("one slot can't be a repeat")
  County.of(layouts)
}

test "a layout can use a position once in each zone, and a channel once in all" {
  expect Layout.of([own("A", "North", 1), own("B", "South", 1)]) is not none
  expect Layout.of([own("A", "North", 1), own("B", "North", 1)]) is none
  expect Layout.of([own("A", "North", 1), own("a", "South", 2)]) is none
}

test "agencies agree on a shared talkgroup, and needn't on their own channels" {
  expect county_of(common("IOP 1", "Interop", 3), common("iop 1", "Interop", 3)).layouts.size == 2
  expect county_of(own("Dispatch", "Fire", 1), own("Dispatch", "Patrol", 2)).layouts.size == 2
}

test "a county can't have a shared talkgroup in two places" {
  elsewhere =
    each(common("IOP 1", "Interop", 4), common("IOP 1", "INTEROP", 3), own("IOP 1", "Interop", 3))

  expect county_of(common("IOP 1", "Interop", 3), elsewhere) fails Mismatch {
    channel: "IOP 1",
    agencies: Map.of_pairs([
      (some(Place { zone: "Interop", position: 3 }), ["fire"]),
      (elsewhere.common_place(), ["sheriff"]),
    ]),
  }
}
