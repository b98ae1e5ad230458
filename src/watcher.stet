// Rebuilds at the start, and then whenever a template or the list of other files changes.
import file_watch { TreeWatch }
import io
import logging
import tasks
import ./rebuild { Folders }
import ./relevance { Event, Snapshot }

// A save is often several steps, such as a rename and then a write, so a rebuild waits for a pause.
const pause = 200ms

// The pause is longer while a file has been written to and not closed. It can't be endless, since
// some changes, such as setting a file's time, are reported as a write with no close.
const pause_for_close = 10s

// A template that never stops changing can't put a rebuild off for longer than this.
const longest_delay = 30s

// Nothing reports that a disk has room again, so a rebuild that couldn't finish is repeated.
const retry_delay = 30s

// Nor does anything report that the folder's path has come to lead somewhere else, or that a
// template was saved by another machine or through a hard link.
const folder_check_interval = 2s

pub fn run(folders: Folders) {
  var is_outage_logged = false
  loop {
    {
      // The watch begins before the first rebuild, so that no save can fall between the two.
      var watcher = Watcher.new(folders.templates)
      is_outage_logged = false
      logging.info("watching", [("folder", "{folders.templates.display()}")])
      watcher.rebuild_until_replaced(folders)
    } catch e {
      if not is_outage_logged {
        logging.error("can't watch the templates", [("reason", "{e}")])
      }

      is_outage_logged = true
    }

    if tasks.sleep(folder_check_interval) is not :woke { return }
  }
}

type Watcher {
  path: Path,
  folder: io.Stat,
  watch: TreeWatch,
  last_seen: Snapshot,
  unclosed: Set<Text> = Set(),  // the templates that may still be open for writing
  has_ended: Bool = false,
}

fn Watcher.new(path: Path) -> Watcher {
  folder = io.stat(path) else fail io.error(path, :missing)
  watch = file_watch.watch_tree_filtered(path, [], relevance.is_unwatched)
  Watcher { path, folder, watch, last_seen: Snapshot.of(path) else Snapshot.empty() }
}

fn Watcher.rebuild_until_replaced(edit self, folders: Folders) {
  while not @is_over() {
    outcome = rebuild.run(folders)
    @wait_for_change(if outcome.is_worth_retrying { retry_delay } else { forever })
    @wait_for_pause()
  }
}

fn Watcher.is_over(self) -> Bool {
  @has_ended or tasks.is_canceled() or io.stat(@path)?.is_same_file(@folder) != true
}

fn Watcher.wait_for_change(edit self, limit: Duration) {
  start = Clock.monotonic()
  while Clock.monotonic() - start < limit and not @is_over() {
    if @wait_and_catch_up(folder_check_interval) is :changed { return }
  }
}

fn Watcher.wait_for_pause(edit self) {
  start = Clock.monotonic()
  while Clock.monotonic() - start < longest_delay and not @is_over() {
    needed = if @unclosed.is_empty() { pause } else { pause_for_close }
    if @wait_and_catch_up(needed) is :quiet { break }
  }

  @unclosed.clear()
}

type Activity = changed | quiet

// Waits until the watch reports an event or the limit is reached, and then brings the watcher's
// state up to date with the folder.
fn Watcher.wait_and_catch_up(edit self, limit: Duration) -> Activity {
  events = tasks.limit_waits(limit, () => @wait_for_events())
  before = @renew_snapshot()
  if events.is_empty() {
    // If a write isn't reported, its close won't be either.
    @unclosed.extend(@last_seen.templates_changed_since(before))
    return if @last_seen == before { :quiet } else { :changed }
  }

  for event in events { @record(event) }
  :changed
}

// Returns no events if the wait is cut short.
fn Watcher.wait_for_events(edit self) -> List<Event> {
  while not tasks.is_canceled() {
    changes = @watch.next_skipping(relevance.is_unwatched) else break
    events = changes.filter_map(change => @last_seen.event_of(change))
    if not events.is_empty() { return events }
  }

  []
}

// Returns the snapshot that it replaced.
fn Watcher.renew_snapshot(edit self) -> Snapshot {
  now = Snapshot.of(@path) else @last_seen
  replace(edit @last_seen, now)
}

fn Watcher.record(edit self, event: Event) {
  match event {
    :template_written(file_name) => @unclosed.add(file_name)
    :template_closed(file_name) => @unclosed.swap_remove(file_name)
    :watch_ended => @has_ended = true
    :other => {}
  }
}
