// Passes a file's owner, group and permissions on to the file that replaces it.
import file_details
import io

pub data Ownership { user: Int, group: Int, mode: Int }

// Returns none unless it's an ordinary file.
fn Ownership.of(path: Path) -> Ownership? {
  found = try file_details.metadata(path, follow: false)
  if found.kind != :file { return none }
  Ownership { user: found.user, group: found.group, mode: found.mode }
}

// Sets as much as this user and this disk allow. The mode comes last, since a change of owner
// clears some of its bits.
pub fn pass_on(from: Path, to: Path) {
  wanted = Ownership.of(from) else return
  if Ownership.of(to) is not some(had) or had == wanted { return }
  if_allowed(() => file_details.chown(to, none, wanted.group))
  if_allowed(() => file_details.chown(to, wanted.user, none))
  if_allowed(() => file_details.chmod(to, wanted.mode))
}

// In a container, a user or a group from outside it is invalid.
fn if_allowed(change: fn() fails io.Error) {
  change() catch io.Error { reason: :denied | :unsupported | :invalid, .. } {}
}

// Returns the ownership of each file in the folder, by its name.
pub fn list(folder: Path) -> Map<Text, Ownership> {
  Map.of_pairs(io.list_names(folder)
    .filter_map(name => { (name, try Ownership.of("{folder}/{name}")) }))
}

// Passes on what's been changed in the folder `from` since it was listed, to the files of the same
// names in `to`.
pub fn pass_on_changes(listed: Map<Text, Ownership>, from: Path, to: Path) {
  for name, now in list(from) {
    if listed.get(name) != now { pass_on("{from}/{name}", "{to}/{name}") }
  }
}
