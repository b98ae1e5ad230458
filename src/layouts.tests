import ./samples { layouts_of }

fn own(name: Str, zone: Str, position: Position) -> Slot {
  Slot { channel: Channel(name, zone, false), position }
}

test "a layout can use a position once in each zone, and a channel once in all" {
  expect Layout.of([own("A", "North", 1), own("B", "South", 1)]) is not none
  expect Layout.of([own("A", "North", 1), own("B", "North", 1)]) is none
  expect Layout.of([own("A", "North", 1), own("a", "South", 2)]) is none
}

test "agencies agree on a shared talkgroup, and needn't on their own channels" {
  (fire, sheriff) =
    each(("Interop: *IOP1=3", "Interop: *iop1=3"), ("Fire: Dispatch=1", "Patrol: Dispatch=2"))

  expect County.of(layouts_of([("fire", fire), ("sheriff", sheriff)])).layouts.size == 2
}

test "a county can't have a shared talkgroup in two places" {
  elsewhere = each("Interop: *IOP1=4", "INTEROP: *IOP1=3", "Interop: IOP1=3")
  both = layouts_of([("fire", "Interop: *IOP1=3"), ("sheriff", elsewhere)])
  odd_one = copy both["sheriff"].slots[0]
  expect County.of(both) fails Mismatch {
    channel: "IOP1",
    agencies: Map.of_pairs([
      (some(Place { zone: "Interop", position: 3 }), ["fire"]),
      (odd_one.common_place(), ["sheriff"]),
    ]),
  }
}
