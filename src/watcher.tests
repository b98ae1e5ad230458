import clock { FakeRandom }
import file_details
import sim
import system { Disks, FakeLog }
import unix { FakeWatch }
import ./fixtures { disk_with_fire, logged, rows }
import ./samples { template_text }

with Fs, Disk, Disks, FileInfo, FileControl = disk_with_fire(),
  Watch = FakeWatch.new(),
  Random = FakeRandom.new(),
  Log = FakeLog.new()

fn wait(time: Duration) { _ = tasks.sleep(time) }

fn while_watching(staff: concurrent fn() fails io.Error) {
  tasks.cancel_when(
    () => {
      wait(1s)
      staff()
    },
    () => run(Folders { templates: "in", output: "out" }),
  )
}

fn save(agency: Str, short: Str) { io.save("in/{agency}.txt", template_text(short)) }

test "a template that's created, edited in place or replaced is picked up" {
  while_watching(() => {
    expect rows("fire") == "Z,1,a,no Z,2,X,yes"
    save("ems", "Z: *X")
    wait(1s)
    expect rows("ems") == "Z,2,X,yes"
    file = io.open_to_write("in/ems.txt")
    file.add("channel b\n")
    file.close()
    wait(1s)
    expect rows("ems") == "Z,1,b,no Z,2,X,yes"
    save("ems", "Z: *X c")
    wait(1s)
    expect rows("ems") == "Z,1,c,no Z,2,X,yes"
    expect logged("rebuilt") == 4
  })
}

// Writing straight to the fake disk stands for an edit by another machine, or through a hard link.
test "a change that Linux doesn't report is picked up too, whenever it comes" {
  while_watching(() => {
    wait(500ms * each(0..5))
    Fs.time += 1_000_000_000
    agency = each("fire", "ems")
    Fs.write_file("in/{agency}.txt", template_text(each("Z: b *X", "Z: b *X c")))
    wait(13s)
    expect rows(agency)?.starts_with("Z,1,b,no Z,2,X,yes") == true
    wait(1m)
    expect logged("rebuilt") == 2
  })
}

test "half of a save that Linux doesn't report isn't laid out either" {
  while_watching(() => {
    Fs.write_file("in/fire.txt", "zone Z\nchannel a\n")
    wait(5s)
    Fs.write_file("in/fire.txt", "zone Z\nchannel a\nchannel b\nshared X\n")
    wait(30s)
    expect rows("fire") == "Z,1,a,no Z,2,X,yes Z,3,b,no" and logged("rebuilt") == 2
  })
}

test "saves at the same time share a rebuild, and an editor's own files cause none" {
  while_watching(() => {
    _ = tasks.map(["ems", "parks", "sheriff"], agency => save(agency, "Z: *X"))
    wait(1s)
    expect ["ems", "parks", "sheriff"].all(agency => rows(agency) == "Z,2,X,yes")
    io.save("in/.fire.txt.swp", "typing")
    wait(5m)
    expect logged("rebuilt") == 2
  })
}

test "half of a template is never laid out, and a stalled writer doesn't hold up the others" {
  while_watching(() => {
    file = io.open_to_write("in/fire.txt")
    file.resize(0)
    file.add("zone Z\nchannel a\n")
    save("ems", "Z: *X")
    wait(5s)
    expect logged("rebuilt") == 1
    wait(6s)
    expect rows("fire") == "Z,1,a,no Z,2,X,yes" and rows("ems") == "Z,2,X,yes"
    file.add("channel b\nshared X\n")
    file.close()
    wait(1s)
    expect rows("fire") == "Z,1,a,no Z,2,X,yes Z,3,b,no"
  })
}

test "a file that never stops changing doesn't put rebuilds off for ever" {
  busy = each("busy.log", "busy.txt")
  while_watching(() => {
    save("ems", "Z: *X")
    for _ in 0..310 {
      io.save("in/{busy}", "")
      wait(100ms)
    }

    expect rows("ems") == "Z,2,X,yes"
  })
}

test "a rebuild that failed is tried again without another edit" {
  while_watching(() => {
    save("ems", "Z: *X")
    Fs.free_bytes = 0
    wait(1s)
    expect logged("rebuild failed") == 1
    Fs.free_bytes = 1_000_000
    wait(35s)
    expect rows("ems") == "Z,2,X,yes"
  })
}

// Stands in for a bug that one agency's template sets off.
shared type PanickingLog {}

PanickingLog is Log {
  fn record(self, record: system.LogRecord) {
    if record.text().contains("cursed") { panic("a bug") }
    Log.record(record)
  }

  forward line, is_enabled
}

test "a panic fails one rebuild, and the next edit is still picked up" {
  sim.allow_panics(1)
  with Log = PanickingLog {} {
    while_watching(() => {
      save("cursed", "Y: *X")
      wait(1s)
      expect io.read_text("out/report.txt").contains("internal error: Panic at src/watcher.tests")
      expect rows("fire") == "Z,1,a,no Z,2,X,yes"
      io.remove("in/cursed.txt")
      save("ems", "Z: *X")
      wait(1s)
      expect rows("ems") == "Z,2,X,yes" and io.read_text("out/report.txt").contains("2 fitted")
    })
  }
}

test "the folder can go away and come back" {
  while_watching(() => {
    io.rename("in", "old")
    wait(1m)
    expect logged("can't watch") == 1 and rows("fire") == "Z,1,a,no Z,2,X,yes"
    io.make_folders("in")
    save("fire", "Z: *X b")
    wait(3s)
    expect rows("fire") == "Z,1,b,no Z,2,X,yes"
    save("fire", "Z: *X c")
    wait(1s)
    expect rows("fire") == "Z,1,c,no Z,2,X,yes"
  })
}

type Writing = held_open | appended | replaced | mode_changed

// Writes ten times a second, until it's canceled.
fn keep_writing(path: Path, writing: Writing) {
  held = io.open_to_write(path)
  loop {
    match writing {
      :held_open => held.add("more\n")
      :appended => io.append_lines(path, "more\n")
      :replaced => io.save(path, "more\n")
      :mode_changed => file_details.chmod(path, 0o640)
    }

    if tasks.sleep(100ms) is not :woke { return }
  }
}

test "writing to a file that isn't a template neither starts a rebuild nor delays one" {
  name = each("keeper.log", "ems.TXT", "fire.txt.bak")
  Fs.write_file("in/{name}", "")
  while_watching(() => {
    tasks.cancel_when(
      () => {
        wait(3s)
        expect logged("rebuilt") == 1
        save("ems", "Z: *X")
        wait(300ms)
        expect logged("rebuilt") == 2

        // Linux doesn't report this one.
        Fs.write_file("in/ems.txt", template_text("Z: *X b"))
        wait(13s)
        expect logged("rebuilt") == 3 and rows("ems") == "Z,1,b,no Z,2,X,yes"
      },
      () => keep_writing(
        "in/{name}",
        each(Writing.all),
      ) catch io.Error { reason: :canceled, .. } {},
    )
  })
}

fn ignored() -> List<Text> {
  report = io.read_text("out/report.txt")
  listed = report.cut_text("ends in .txt:\n").1 else return []
  listed.cut_text("\n\n").0.words().map(word => copy word)
}

test "adding, renaming or removing a file that isn't a template updates the report" {
  while_watching(() => {
    if each(false, true) { io.save("in/notes", "") } else { io.append_lines("in/notes", "a\n") }
    wait(1s)
    expect ignored() == ["notes"] and logged("rebuilt") == 2
    io.rename("in/notes", "in/memo")
    wait(1s)
    expect ignored() == ["memo"] and logged("rebuilt") == 3
    if each(false, true) { io.remove("in/memo") } else { io.rename("in/memo", "memo") }
    wait(1s)
    expect ignored().is_empty() and logged("rebuilt") == 4
  })
}

test "a new subfolder updates the report, and what's saved in it starts no rebuild" {
  while_watching(() => {
    io.make_folders("in/archive")
    wait(3s)
    expect ignored() == ["archive"] and logged("rebuilt") == 2
    io.save("in/archive/ems.txt", template_text("Z: *X"))
    wait(1m)
    expect logged("rebuilt") == 2
  })
}
