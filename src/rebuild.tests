import clock { FakeRandom }
import file_details
import io
import random
import system { FakeDisk, FakeLog }
import unicode
import ./fixtures { logged }
import ./samples { template_text }

with Fs, Disk, FileInfo, FileControl = FakeDisk.new(),
  Random = FakeRandom.new(),
  Log = FakeLog.new()

fn rebuild() -> Outcome { run(Folders { templates: "in", output: "out" }) }

fn save_both(short: Str) {
  for agency in ["fire", "sheriff"] { Fs.write_file("in/{agency}.txt", template_text(short)) }
}

// Leaves a report that all is well, and edits for the next rebuild that move a shared talkgroup.
fn prepare_move() {
  save_both("Z: *X")
  expect rebuild() == :all_fitted
  save_both("Y: *X")
}

fn report() -> Text? {
  io.read_text("out/report.txt") catch io.Error { reason: :missing, .. } { return none }
}

test "the report doesn't go on saying that all is well once the disk is full" {
  prepare_move()
  Fs.free_bytes = 0
  expect rebuild() == :failed
  expect report()?.contains("2 fitted") != true
}

test "the report says so if the output can't be tidied" {
  prepare_move()
  Fs.write_file("out/.layouts-next", "in the way")
  expect rebuild() == :failed
  expect report()?.starts_with("The last rebuild failed") == true
}

test "however little room there is, the report is never the one from before" {
  prepare_move()
  before = report()
  room = each(0..=30) * 10
  Fs.free_bytes = room
  outcome = rebuild()
  expect outcome == :all_fitted or room < 300  // The last has room for it all.
  expect report() != before
}

test "whichever change to the disk fails, the report says how the rebuild ended" {
  Fs.supports_swaps = each(true, false)
  prepare_move()
  failing = each(0..=50)
  Fs.failing_changes = [failing]
  outcome = rebuild()
  expect outcome == :all_fitted or failing < 50  // The failures reach past the last change.
  Fs.failing_changes = []
  expected = if outcome == :failed { "The last rebuild failed" } else { "Y  1  X  fire, sheriff" }
  expect report()?.contains(expected) == true
}

test "a move is logged even if tidying up after it fails" {
  prepare_move()
  Fs.write_file("out/layouts/notes.txt", "mine")
  Fs.denied = ["out/.layouts-next/notes.txt"]
  expect rebuild() == :failed
  expect io.read_text("out/layouts/fire.csv").contains("Y,1,X")
  expect logged("position changed") == 2
}

test "whichever change to the disk fails, each move is logged once, when it's made" {
  Fs.supports_swaps = each(true, false)
  prepare_move()
  Fs.failing_changes = [each(0..=50)]
  _ = rebuild()
  Fs.failing_changes = []
  has_moved = io.exists("out/layouts") and io.read_text("out/layouts/fire.csv").contains("Y,1,X")
  expect logged("position changed") == if has_moved { 2 } else { 0 }
  expect rebuild() == :all_fitted and logged("position changed") == 2
}

test "a template that's neither hidden nor a lock gets a layout, whatever its name" (rest: Text) {
  agency =
    each("a", "#", "$", "-", " ", "é") + rest.first_bytes(200).replace("/", "").replace("\0", "")
  Fs.write_file("in/{agency}.txt", template_text("Z: *X"))
  expect rebuild() == :all_fitted
  expect OutputFolder.open("out").load().county.layouts.keys() == [agency]
}

// Each has a ~ where a mark may be typed, and a + where one has to be.
const talkgroup_names: [Str] = [
  "IOP~1", "IOP~1+1", "IOP~11", "V~TAC~11", "8~CALL~90", "RPT", "RPT-",
]

fn respelled(name: Str, edit rng: random.Rng) -> Text {
  marks = [" ", "_", "-", " \u{2013} ", "\u{2212}\t_", ""]
  var typed = ""
  for char in name.chars {
    match char {
      '~' => typed.add(marks[rng.below(marks.size)])
      '+' => typed.add(marks[rng.below(marks.size - 1)])
      else => typed.push_char(if rng.below(2) == 0 { char } else { char.lower_ascii() })
    }
  }

  typed
}

// Where each of the agency's channels is, in its template's order.
fn positions_in(output: Path, agency: Str, names: [Text]) -> List<Int?> {
  layout = OutputFolder.open(output).load().county.layouts[agency]
  names.map(name => {
    kept = unicode.words(name).join(" ")
    layout.slots.first_where(slot => slot.channel.name == kept).map(slot => Int(slot.position))
  })
}

test "a county gets the same positions however its agencies type the names" (seed: u32) {
  var rng = random.new(seed)
  for _ in 0..3 {
    var listed = Map<Text, (List<Text>, List<Text>)>()
    for agency in ["ems", "fire", "sheriff"] {
      var names = copy talkgroup_names
      rng.shuffle(edit names)
      names.truncate(1 + rng.below(names.size))
      alike = names.map(name => name.replace("~", "").replace("+", " "))
      typed = names.map(name => respelled(name, edit rng))
      Fs.write_file("alike/{agency}.txt", "zone Z\nshared {alike.join("\nshared ")}")
      Fs.write_file("in/{agency}.txt", "zone Z\nshared {typed.join("\nshared ")}")
      listed[agency] = (alike, typed)
    }

    expect run(Folders { templates: "alike", output: "expected" }) == :all_fitted
    expect rebuild() == :all_fitted
    for agency, (alike, typed) in listed {
      found = positions_in("out", agency, typed)
      expect found == positions_in("expected", agency, alike) and not found.has(none)
    }
  }
}

fn rebuild_only(agency: Text) -> Outcome { run(Folders { templates: "in", output: "out" }, agency) }

test "with no such template, not even the output folder is made" {
  save_both("Z: *X")
  expect rebuild_only("parks") == :no_such_template
  expect not io.exists("out") and Log.lines.is_empty()
}

test "a template that's there but can't be read is unfittable" {
  io.make_folders("in/parks.txt")
  expect rebuild_only("parks") == :some_unfittable
}

fn file_and_time(agency: Str) -> (List<u8>?, system.FileTime?) {
  path = "out/layouts/{agency}.csv"
  (copy Fs.files.get(path), io.stat("out/layouts/{agency}.csv")?.modified)
}

test "whenever the power fails, rebuilding one agency keeps another's bytes and time" {
  Fs.supports_swaps = each(true, false)
  save_both("Z: *X")
  expect rebuild() == :all_fitted

  // A spreadsheet has saved it, so writing the same layout again would change its bytes.
  io.save("out/layouts/sheriff.csv", "zone,position,channel,shared\r\nZ,1,\"X\",yes\r\n")
  before = file_and_time("sheriff")
  Fs.time += 5_000_000_000
  save_both("Z: *X a")
  cut = each(0..=50)
  Disk.power_loss_after = cut
  outcome = rebuild_only("fire")
  expect outcome == :all_fitted or cut < 50  // The cuts reach past the last change.
  Disk.restart(each(0..6))
  expect rebuild_only("fire") == :all_fitted
  expect io.read_text("out/layouts/fire.csv").contains("Z,2,a,no")
  expect file_and_time("sheriff") == before
}

// Some of these conflict with each other, and the last can't be read.
const mixed_templates: [Str] = [
  "Z: *X *Y", "Z: *Y a *X", "Z: *X@2", "Z: a@1 *X", "Z: *Y@1 *W", "Y: *X", "Z: X", "Z: a", "",
]

test "one agency's rebuild is the same as if the other templates had been removed" (seed: u32) {
  var rng = random.new(seed)
  agencies = ["ems", "fire", "sheriff"]
  for round in 0..4 {
    for agency in agencies {
      short = mixed_templates[rng.below(mixed_templates.size)]
      Fs.write_file("in/{agency}.txt", template_text(short))
    }

    chosen = agencies[rng.below(agencies.size)]
    Fs.write_file("alone{round}/{chosen}.txt", io.read("in/{chosen}.txt"))
    others = agencies.filter(agency => agency != chosen)
    before = others.map(file_and_time)
    Fs.time += 5_000_000_000
    expect rebuild_only(chosen) == run(Folders { templates: "alone{round}", output: "expected" })
    expect OutputFolder.open("out").load().county == OutputFolder.open("expected").load().county
    expect others.map(file_and_time) == before
  }
}

fn owner_and_mode(agency: Str) -> (Int, Int, Int)? {
  found = try file_details.metadata("out/layouts/{agency}.csv", follow: false)
  (found.user, found.group, found.mode)
}

fn give(agency: Str, user: Int, group: Int, mode: Int) {
  file_details.chown("out/layouts/{agency}.csv", user, group)
  file_details.chmod("out/layouts/{agency}.csv", mode)
}

test "staff can still use the sheriff's layout after fire's is rebuilt" {
  save_both("Z: *X")
  expect rebuild() == :all_fitted
  mode = each(0o640, 0o664)
  for agency in ["fire", "sheriff"] { give(agency, 1234, 1234, mode) }
  Fs.write_file("in/fire.txt", template_text("Z: *X a"))
  expect (if each(false, true) { rebuild_only("fire") } else { rebuild() }) == :all_fitted
  expect owner_and_mode(each("fire", "sheriff")) == (1234, 1234, mode)
}

// One layout is rewritten, and each of the others is kept for a different reason.
const every_fate: [Str] = ["edited", "same", "unfittable", "unreadable", "removed"]

test "every layout keeps its mode, and as much of its owner and group as the user may set" (
  seed: u32,
) {
  var rng = random.new(seed)
  runner = each(0, 2000)
  Fs.user = runner
  Fs.group = runner
  Fs.supports_swaps = rng.below(2) == 0
  Fs.ignores_modes = true
  for agency in every_fate { Fs.write_file("in/{agency}.txt", template_text("Z: *X")) }
  expect rebuild() == :all_fitted

  Fs.user = 0
  expected = every_fate.map(agency => {
    user = [0, 1234, 2000][rng.below(3)]
    group = [0, 1234, 2000][rng.below(3)]
    mode = rng.below(0o10000)
    give(agency, user, group, mode)
    if runner == 0 { some((user, group, mode)) } else { some((runner, runner, mode)) }
  })

  Fs.user = runner
  Fs.write_file("in/edited.txt", template_text("Z: *X a"))
  Fs.write_file("in/unfittable.txt", template_text("Y: *X"))
  Fs.write_file("in/unreadable.txt", "oops")
  io.remove("in/removed.txt")
  _ = if rng.below(2) == 0 { rebuild_only("edited") } else { rebuild() }
  expect io.read_text("out/layouts/edited.csv").contains("Z,2,a,no")
  expect every_fate.map(owner_and_mode) == expected
}
