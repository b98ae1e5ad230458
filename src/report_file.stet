// Saves the report in the output folder.
import io
import ./output_folder { OutputFolder }

fn path_in(top: Path) -> Path { "{top}/report.txt" }

pub fn save(output: OutputFolder, text: Str) { io.save(path_in(output.top), text) }

// This needs no OutputFolder, since opening one may be what failed.
pub fn save_failure(top: Path, text: Str) {
  io.save(path_in(top), text) catch io.Error { reason: :full, .. } {
    // That may make room, and otherwise no report is better than one that's out of date.
    io.remove(path_in(top))
    io.save(path_in(top), text)
  }
}
