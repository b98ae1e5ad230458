// The layout files that a rebuild read or wrote. Any other that it finds among the old ones was
// saved by someone meanwhile, and isn't the program's to remove.
import bytes
import io
import sha256
import ./layout_files

// It covers a file's name and contents. A time or an inode could miss a save, or change by itself.
type Fingerprint = [u8; 32]

fn fingerprint(agency: Str, contents: [u8]) -> Fingerprint {
  sha256.sha256(concat(["{agency}/", contents]))
}

// A file counts as rebuilt if its agency's template was used, even if it came out the same.
type Origin = rebuilt | left_in_place

pub type Manifest { origins: Map<Fingerprint, Origin> }

Manifest is bytes.Bytes { is_saved = true }

// Both maps have the texts of files, by agency. `used` has the agencies whose templates were used.
pub fn Manifest.of(loaded: Map<Text, Text>, written: Map<Text, Text>, used: Set<Text>) -> Manifest {
  var origins = Map<Fingerprint, Origin>()
  for agency, text in loaded {
    origins[fingerprint(agency, text)] = if used.has(agency) { :rebuilt } else { :left_in_place }
  }

  for agency, text in written { origins[fingerprint(agency, text)] = :rebuilt }
  Manifest { origins }
}

// Whether the agency's file in this folder is one that the rebuild read or wrote.
pub fn Manifest.has_file(self, folder: Path, agency: Str) -> Bool {
  @origin_of(folder, agency) is not none
}

// Whether it's what the rebuild read, for an agency whose template wasn't used.
pub fn Manifest.is_left_in_place(self, folder: Path, agency: Str) -> Bool {
  @origin_of(folder, agency) == :left_in_place
}

fn Manifest.origin_of(self, folder: Path, agency: Str) -> Origin? {
  contents = io.Folder.open_to_read(folder).read(layout_files.name_of(agency)) catch e {
    if e.reason is :missing | :denied | :link | :is_folder | :not_file { return none }
    fail e
  }

  @origins.get(fingerprint(agency, contents))
}

pub fn Manifest.save(self, path: Path) { io.save(path, bytes.encode(self)) }

// Returns none if there's no such file.
pub fn Manifest.load(path: Path) -> Manifest? {
  saved = io.read(path) catch io.Error { reason: :missing, .. } { return none }
  bytes.try_decode<Manifest>(saved) else fail io.error(path, :invalid)
}
