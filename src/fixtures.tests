// Sets up the simulated disk, and reads back what the program wrote and logged.
import io
import system { FakeDisk, FakeLog }
import ./samples { template_text }

// This only tells `logged` which fake its caller has.
with Log = FakeLog.new()

pub fn disk_with_fire() -> FakeDisk {
  var disk = FakeDisk.new()
  disk.write_file("in/fire.txt", template_text("Z: a *X"))
  disk
}

// Returns a layout's rows below the header, on one line, or none if the agency has no layout.
pub fn rows(agency: Str) -> Text? {
  text = io.read_text("out/layouts/{agency}.csv") catch io.Error { reason: :missing, .. } {
    return none
  }

  text.lines()[1..].join(" ")
}

// Counts the log's lines that have this text.
pub fn logged(text: Str) -> Int { Log.lines.count(line => line.contains(text)) }
