// Decides which files in the folder of templates matter to a rebuild, and which changes to them.
import io
import system
import unix
import ./template_folder

// How much of a file a rebuild depends on. The rest of this module goes by it.
type Relevance =
  | contents   // a template
  | name_only  // any other file, even this program's own log, since the report just lists it
  | nothing    // an editor's file

fn relevance_of(name: Str) -> Relevance {
  if template_folder.agency_of(name) is not none { return :contents }
  if template_folder.is_temporary(name) { :nothing } else { :name_only }
}

// Whether the watch leaves this out. Subfolders aren't read, so they aren't watched, and the watch
// doesn't even report one that's added or removed. The next Snapshot shows that.
pub fn is_unwatched(name: [u8], is_folder: Bool) -> Bool {
  is_folder or relevance_of(system.decode_file_name(name)) is :nothing
}

// All that a rebuild depends on. Comparing two finds the changes that the watch didn't report.
pub type Snapshot { templates: List<io.Entry>, other_names: Set<Text> }

pub fn Snapshot.empty() -> Snapshot { Snapshot { templates: [], other_names: Set() } }

// Returns none if the folder can't be read, which is for a rebuild to report.
pub fn Snapshot.of(path: Path) -> Snapshot? {
  entries = io.list(path) catch _ { return none }
  var snapshot = Snapshot.empty()
  for entry in entries {
    match relevance_of(entry.name) {
      :contents => snapshot.templates.push(entry)
      :name_only => snapshot.other_names.add(entry.name)
      :nothing => {}
    }
  }

  snapshot
}

// Returns the file names of the templates that are new or have changed.
pub fn Snapshot.templates_changed_since(self, before: Snapshot) -> List<Text> {
  @templates.filter(entry => not before.templates.has(entry)).map(entry => entry.name)
}

// A reported change that calls for a rebuild. Every rebuild reads the whole folder, so which file
// changed only bears on how long to wait first.
pub type Event =
  | template_written(file_name: Text)
  | template_closed(file_name: Text)  // This includes being replaced or removed.
  | watch_ended
  | other

// Returns none if a change since this snapshot calls for no rebuild.
pub fn Snapshot.event_of(self, change: unix.Change) -> Event? {
  name = system.decode_file_name(change.name)
  match (relevance_of(name), change.kind) {
    (_, :watch_ended) => :watch_ended
    (_, :events_lost | :unreadable) => :other
    _ if name.is_empty() => :other  // The folder itself changed.
    (:contents, :written) => :template_written(name)
    (:contents, :closed_after_write | :moved_here | :moved_away | :removed) =>
      :template_closed(name)
    (:contents, :created | :metadata_changed) => :other
    (:name_only, :moved_here) if @other_names.has(name) => none  // It was only saved again.
    (:name_only, :created | :removed | :moved_here | :moved_away) => :other
    (:name_only, :written | :closed_after_write | :metadata_changed) => none
    (:nothing, _) => none
  }
}
