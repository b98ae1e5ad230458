import clock { FakeRandom }
import codec
import file_changes
import system { FakeDisk }
import ./samples { county_of, layout_of }

with Fs, Disk, FileInfo, FileControl = FakeDisk.new(), Random = FakeRandom.new()

fn before() -> County {
  county_of([("ems", "Z: e=1"), ("fire", "Z: *X=1"), ("sheriff", "Z: *X=1")])
}

fn after() -> County {
  county_of([("ems", "Z: e=1"), ("fire", "Z: *X=2"), ("sheriff", "Z: *X=2")])
}

fn loaded() -> County { OutputFolder.open("out").load().county }

fn save(next: County) -> List<Text> {
  folder = OutputFolder.open("out")
  folder.publish(folder.load(), next, Set.of(next.layouts.keys()), _ => {})
}

test "only the layouts that differ are written" {
  Fs.supports_swaps = each(true, false)
  expect save(before()) == ["ems", "fire", "sheriff"]
  modified = io.stat("out/layouts/ems.csv")?.modified
  Fs.time += 5_000_000_000
  expect save(after()) == ["fire", "sheriff"]
  expect save(after()) == []
  expect loaded() == after() and io.list_names("out") == ["layouts"]
  expect io.stat("out/layouts/ems.csv")?.modified == modified
}

test "other files among the layouts are kept" {
  _ = save(before())
  io.save("out/layouts/notes.txt", "mine")
  io.save("out/layouts/~$fire.csv", "a spreadsheet's lock")
  io.make_folders("out/layouts/.git")
  _ = save(after())
  expect io.list_names("out/layouts")
    == [".git", "ems.csv", "fire.csv", "notes.txt", "sheriff.csv", "~$fire.csv"]
}

test "a file that a crash left among the old layouts doesn't replace a newer one" {
  _ = save(before())
  Fs.write_file("out/.layouts-next/notes.txt", "older")
  io.save("out/layouts/notes.txt", "newer")
  _ = save(after())
  expect io.read_text("out/layouts/notes.txt") == "newer"
}

test "a layout that was damaged isn't guessed at" {
  _ = save(before())
  io.save("out/layouts/sheriff.csv", "")
  expect loaded() fails layout_files.DamagedLayout { agency: "sheriff", .. }
}

test "whenever the power fails, the layouts are all old or all new" {
  Fs.supports_swaps = each(true, false)
  _ = save(before())
  io.save("out/layouts/notes.txt", "mine")
  cut = each(0..=50)
  Disk.power_loss_after = cut
  is_saved = {
    _ = save(after())
    true
  } catch _ {
    false
  }

  expect is_saved or cut < 50  // The cuts reach past the last change.
  Disk.restart(each(0..6))
  expect loaded() == after() or (loaded() == before() and not is_saved)
  _ = save(after())
  expect loaded() == after() and io.list_names("out") == ["layouts"]
  expect io.list_names("out/layouts") == ["ems.csv", "fire.csv", "notes.txt", "sheriff.csv"]
}

test "whenever the power fails, the staff lose neither what they had nor what they save next" {
  _ = save(before())
  name = each("notes.txt", "archive/notes.txt")
  Fs.write_file("out/layouts/{name}", "older")
  Disk.power_loss_after = each(0..=50)
  _ = save(after()) catch _ { [] }
  Disk.restart(0)

  // If they can still see the older one, they mean to replace it.
  was_hidden = not Fs.files.has("out/layouts/{name}")
  Fs.write_file("out/layouts/{name}", "newer")
  _ = save(after())
  expect Fs.files["out/layouts/{name}"].utf8() == "newer"
  expect was_hidden
    == Fs.files.any((path, bytes) => path.starts_with("out/layouts/") and bytes.utf8() == "older")
}

test "a full disk leaves the old layouts" {
  _ = save(before())
  Fs.free_bytes = 60
  expect save(after()) fails io.Error { reason: :full, .. }
  expect loaded() == before()
}

test "whichever layout was edited to disagree, the failure tells it from the rest" {
  agencies = ["ems", "fire", "sheriff"]
  _ = save(county_of(agencies.map(agency => (agency, "Z: *X=1")) + [("roads", "Z: r=1")]))
  edited = agencies[each(0..3)]
  (row, place) =
    each(("Z,9,X,yes", "at Z/9"), ("Y,1,X,yes", "at Y/1"), ("Z,1,X,no", "an agency's own channel"))

  io.save("out/layouts/{edited}.csv", "zone,position,channel,shared\n{row}\n")
  _ = loaded() catch e {
    others = agencies.filter(agency => agency != edited).join(", ")
    expect "{e}".ends_with("it's {place} for {edited}, but at Z/1 for {others}")
    return
  }

  expect false
}

// Roads gets its first layout, which mustn't turn up among the old ones.
test "whenever the power fails, a layout that was saved meanwhile is kept, and the rest don't mix" {
  Fs.supports_swaps = each(true, false)
  _ = save(before())
  next = county_of([
    ("ems", "Z: e=1"),
    ("fire", "Z: *X=2"),
    ("roads", "Z: *X=2"),
    ("sheriff", "Z: *X=2"),
  ])

  agency = each("ems", "fire", "parks", "roads")
  mine = layout_csv.encode(layout_of("Z: mine=7"))
  cut = each(0..=70)
  is_saved = {
    folder = OutputFolder.open("out")
    previous = folder.load()
    io.save("out/layouts/{agency}.csv", mine)
    Disk.power_loss_after = cut
    _ = folder.publish(previous, next, Set.of(["fire", "roads", "sheriff"]), _ => {})
    true
  } catch _ {
    false
  }

  expect is_saved or cut < 70  // The cuts reach past the last change.
  Disk.restart(each(0..4))
  others = loaded().without(Set.of([copy agency]))
  expect others == next.without(Set.of([copy agency]))
    or (others == before().without(Set.of([copy agency])) and not is_saved)
  expect ["csv", "csv.old"].count(ending => {
    Fs.files.get("out/layouts/{agency}.{ending}")?.utf8() == mine
  }) == 1
}

test "whenever the power fails, a layout that's removed afterward doesn't come back" {
  _ = save(before())
  Disk.power_loss_after = each(0..=50)
  _ = save(after()) catch _ { [] }
  Disk.restart(each(0..4))
  agency = each("ems", "fire")
  io.remove("out/layouts/{agency}.csv")
  expect not loaded().layouts.has(agency) and io.list_names("out/layouts").size == 2
}

test "a link or a folder that's given a layout's name meanwhile is kept too" {
  _ = save(before())
  folder = OutputFolder.open("out")
  previous = folder.load()
  io.make_folders("out/layouts/parks.csv")
  file_details.make_symlink("fire.csv", "out/layouts/roads.csv")
  _ = folder.publish(previous, after(), Set(), _ => {})
  expect io.list_names("out/layouts")
    == ["ems.csv", "fire.csv", "parks.csv", "roads.csv", "sheriff.csv"]
}

test "a layout that's still being saved at the swap ends up whole" {
  _ = save(before())
  folder = OutputFolder.open("out")
  previous = folder.load()
  agency = each("ems", "parks")
  file = file_changes.create("out/layouts/{agency}.csv")
  file.add("zone,position,")
  _ = folder.publish(previous, after(), Set(), _ => {})
  file.add("channel,shared\nZ,7,mine,no\n")
  file.close()
  expect folder.load().county.layouts[agency] == layout_of("Z: mine=7")
}

// An earlier version wrote this, in a rebuild that gave fire "Z: *X=1" in place of "Z: f=1" and
// left ems's "Z: e=1" in place.
const earlier_manifest =
  "81ab5366582078204360011847ee845d2b12697cc369bdd31a7b080505a5522daf9779f82868c08e2e58205116089e"
    + "0a1552e4523c7770310785943adec450fa7020a4fe2290962c9b8847c0e0eb582077748665e1d38abafa241e9a4b"
    + "7e8b05b030f3390fd45c993f477e9b534bca83c0e0eb"

fn text_of(short: Str) -> Text { layout_csv.encode(layout_of(short)) }

test "a rebuild that an earlier version left just after the swap is tidied up" {
  Fs.write_file("out/.layouts-manifest", codec.from_hex(earlier_manifest) else panic("it's hex"))
  Fs.write_file("out/layouts/ems.csv", text_of("Z: e=1"))
  Fs.write_file("out/layouts/fire.csv", text_of("Z: *X=1"))
  were_saved_meanwhile = each(false, true)
  (ems, fire) = if were_saved_meanwhile { ("Z: e=7", "Z: f=7") } else { ("Z: e=1", "Z: f=1") }
  Fs.write_file("out/.layouts-next/ems.csv", text_of(ems))
  Fs.write_file("out/.layouts-next/fire.csv", text_of(fire))

  expect loaded() == county_of([("ems", ems), ("fire", "Z: *X=1")])
  expect io.list_names("out") == ["layouts"]
  if were_saved_meanwhile {
    expect io.read_text("out/layouts/fire.csv.old") == text_of(fire)
  } else {
    expect io.list_names("out/layouts") == ["ems.csv", "fire.csv"]
  }
}
