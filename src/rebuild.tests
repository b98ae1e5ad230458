import clock { FakeRandom }
import io
import system { FakeDisk, FakeLog }
import ./samples { template_text }

with Fs, Disk, FileInfo, FileControl = FakeDisk.new(),
  Random = FakeRandom.new(),
  Log = FakeLog.new()

fn rebuild() -> Outcome { run(Folders { templates: "in", output: "out" }) }

fn save_both(short: Str) {
  for agency in ["fire", "sheriff"] { Fs.write_file("in/{agency}.txt", template_text(short)) }
}

// Leaves a report that all is well, and edits for the next rebuild that move a shared talkgroup.
fn prepare_move() {
  save_both("Z: *X")
  expect rebuild() == :all_fitted
  save_both("Y: *X")
}

fn report() -> Text? {
  io.read_text("out/report.txt") catch io.Error { reason: :missing, .. } { return none }
}

test "the report doesn't go on saying that all is well once the disk is full" {
  prepare_move()
  Fs.free_bytes = 0
  expect rebuild() == :failed
  expect report()?.contains("2 fitted") != true
}

test "the report says so if the output can't be tidied" {
  prepare_move()
  Fs.write_file("out/.layouts-next", "in the way")
  expect rebuild() == :failed
  expect report()?.starts_with("The last rebuild failed") == true
}
