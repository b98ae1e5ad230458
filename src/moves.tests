import ./samples { layout_of }

test "channels that were moved, added or removed are listed, and no others" {
  found = between(layout_of("Z: *X=1 a=2 b=3 c=4"), layout_of("Z: *x=1 d=2 a=3 Y: c=4"))
  expect found.map(move => "{move.channel.name} {describe(move.from)} {describe(move.to)}")
    == ["d none Z/2", "a Z/2 Z/3", "c Z/4 Y/4", "b Z/3 none"]
}
