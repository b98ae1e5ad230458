// Rebuilds at the start, and then whenever a template or the list of other files changes.
import file_watch { TreeWatch }
import io
import logging
import system
import tasks
import unix
import ./rebuild { Folders }
import ./template_folder

// A save is often several steps, such as a rename and then a write, so a rebuild waits for a pause.
const pause = 200ms

// The pause is longer while a file has been written to and not closed. It can't be endless, since
// some changes, such as setting a file's time, are reported as a write with no close.
const pause_for_close = 10s

// A template that never stops changing can't put a rebuild off for longer than this.
const longest_delay = 30s

// Nothing reports that a disk has room again, so a rebuild that couldn't finish is repeated.
const retry_delay = 30s

// Nor does anything report that the folder's path has come to lead somewhere else, or that a
// template was saved by another machine or through a hard link.
const folder_check_interval = 2s

pub fn run(folders: Folders) {
  var is_outage_logged = false
  loop {
    {
      // The watch begins before the first rebuild, so that no save can fall between the two.
      var watcher = Watcher.new(folders.templates)
      is_outage_logged = false
      logging.info("watching", [("folder", "{folders.templates.display()}")])
      watcher.rebuild_until_replaced(folders)
    } catch e {
      if not is_outage_logged {
        logging.error("can't watch the templates", [("reason", "{e}")])
      }

      is_outage_logged = true
    }

    if tasks.sleep(folder_check_interval) is not :woke { return }
  }
}

// All that a rebuild depends on. The report only names the files that aren't templates.
data Listing { templates: List<io.Entry> = [], other_names: Set<Text> = Set() }

type Watcher {
  path: Path,
  folder: io.Stat,
  watch: TreeWatch,
  last_seen: Listing,
  unclosed: Set<Text> = Set(),
  has_ended: Bool = false,
}

fn is_skipped(name: [u8], is_folder: Bool) -> Bool {
  is_folder or template_folder.is_temporary(system.decode_file_name(name))
}

fn Watcher.new(path: Path) -> Watcher {
  folder = io.stat(path) else fail io.error(path, :missing)
  watch = file_watch.watch_tree_filtered(path, [], is_skipped)
  Watcher { path, folder, watch, last_seen: Listing.of(path) else Listing {} }
}

// Returns none if the folder can't be read, which is for a rebuild to report.
fn Listing.of(path: Path) -> Listing? {
  entries = io.list(path) catch _ { return none }
  var listing = Listing {}
  for entry in entries {
    if template_folder.agency_of(entry.name) is not none {
      listing.templates.push(entry)
    } else if not template_folder.is_temporary(entry.name) {
      listing.other_names.add(entry.name)
    }
  }

  listing
}

fn Watcher.rebuild_until_replaced(edit self, folders: Folders) {
  while not @is_over() {
    outcome = rebuild.run(folders)
    @wait_for_change(if outcome.is_worth_retrying { retry_delay } else { forever })
    @wait_for_pause()
  }
}

fn Watcher.is_over(self) -> Bool {
  @has_ended or tasks.is_canceled() or io.stat(@path)?.is_same_file(@folder) != true
}

fn Watcher.wait_for_change(edit self, limit: Duration) {
  start = Clock.monotonic()
  while Clock.monotonic() - start < limit and not @is_over() {
    if @sees_change(folder_check_interval) { return }
  }
}

fn Watcher.wait_for_pause(edit self) {
  start = Clock.monotonic()
  while Clock.monotonic() - start < longest_delay and not @is_over() {
    if not @sees_change(if @unclosed.is_empty() { pause } else { pause_for_close }) { break }
  }

  @unclosed.clear()
}

fn Watcher.sees_change(edit self, limit: Duration) -> Bool {
  reported = tasks.limit_waits(limit, () => @next_that_matter())
  now = Listing.of(@path) else @last_seen
  before = replace(edit @last_seen, now)
  if reported is some(changes) {
    for change in changes { @note(change) }
    return true
  }

  // If a write isn't reported, its close won't be either.
  for entry in @last_seen.templates {
    if not before.templates.has(entry) { @unclosed.add(entry.name) }
  }

  @last_seen != before
}

// Returns none if the wait is cut short.
fn Watcher.next_that_matter(edit self) -> List<unix.Change>? {
  while not tasks.is_canceled() {
    changes = try @watch.next_skipping(is_skipped)
    if changes.any(change => @matters(change)) { return changes }
  }

  none
}

// What's in a file that isn't a template doesn't matter, and it may be this program's own log.
fn Watcher.matters(self, change: unix.Change) -> Bool {
  name = system.decode_file_name(change.name)
  if name.is_empty() or template_folder.agency_of(name) is not none { return true }
  match change.kind {
    :written | :closed_after_write | :metadata_changed => false
    :moved_here => not @last_seen.other_names.has(name)  // Otherwise it was only saved again.
    :created | :removed | :moved_away | :watch_ended | :events_lost | :unreadable => true
  }
}

// Every rebuild reads the whole folder, so it doesn't matter which files changed, or if events were
// lost.
fn Watcher.note(edit self, change: unix.Change) {
  name = system.decode_file_name(change.name)
  match change.kind {
    :written => if template_folder.agency_of(name) is not none { @unclosed.add(name) }
    :closed_after_write | :moved_here | :moved_away | :removed => @unclosed.swap_remove(name)
    :watch_ended => @has_ended = true
    :created | :metadata_changed | :events_lost | :unreadable => {}
  }
}
