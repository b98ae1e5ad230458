// The layout files that a rebuild read or wrote. Any other that it finds among the old ones was
// saved by someone meanwhile, and isn't the program's to remove.
import bytes
import io
import sha256

// It covers a file's name and contents. A time or an inode could miss a save, or change by itself.
type Fingerprint = [u8; 32]

fn fingerprint(agency: Str, contents: [u8]) -> Fingerprint {
  sha256.sha256(concat(["{agency}/", contents]))
}

// Where a file in a manifest comes from.
pub type Origin = rebuilt | left_in_place

pub type Manifest { origins: Map<Fingerprint, Origin> }

Manifest is bytes.Bytes { is_saved = true }

pub fn Manifest.new() -> Manifest { Manifest { origins: Map() } }

pub fn Manifest.add(edit self, agency: Str, text: Str, origin: Origin) {
  @origins[fingerprint(agency, text)] = origin
}

// Returns none if the agency's file in this folder isn't one that the rebuild read or wrote.
pub fn Manifest.origin_of(self, folder: Path, agency: Str) -> Origin? {
  contents = io.Folder.open_to_read(folder).read("{agency}.csv") catch e {
    if e.reason is :missing | :denied | :link | :is_folder | :not_file { return none }
    fail e
  }

  @origins.get(fingerprint(agency, contents))
}

pub fn Manifest.save(self, path: Path) { io.save(path, bytes.encode(self)) }

// Returns none if there's no such file.
pub fn Manifest.load(path: Path) -> Manifest? {
  saved = io.read(path) catch io.Error { reason: :missing, .. } { return none }
  bytes.try_decode<Manifest>(saved) else fail io.error(path, :invalid)
}
