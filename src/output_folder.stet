// Holds the program's state, and replaces it safely. The output folder has:
//
//     layouts/AGENCY.csv  the layouts, which are all that one finished rebuild passes to the next
//     report.txt          the report for staff, which is never read back
//     .layouts-next/      the next layouts as they're written, or after a swap the old ones
//     .layouts-old/       the old layouts, on a disk that can't swap two folders
//     .layouts-manifest   what a rebuild read and wrote, from just before the swap until it's tidied
//
// A talkgroup that moves has to move in every file at once, so layouts/ is replaced as a whole. The
// hidden ones only outlast a rebuild that's interrupted, and the next one recovers from them.
import file_details
import io
import unix
import ./layout_csv
import ./layout_files { Saved }
import ./layouts { County }
import ./manifest { Manifest }
import ./ownership
import ./rescue

// Holding one keeps every other rebuild out of the folder.
pub type OutputFolder { pub readonly top: Path, lock: io.Lock }

// Waits for any other rebuild to end, and tidies up after one that was interrupted.
pub fn OutputFolder.open(top: Path) -> OutputFolder {
  io.make_folders(top)
  folder = OutputFolder { top, lock: io.lock("{top}/") }

  // An earlier run may have renamed a folder and not synced it. That has to last before the other
  // set is removed.
  io.sync(top)
  if not io.exists(folder.current()) and io.exists(folder.set_aside()) {
    io.rename(folder.set_aside(), folder.current())
  }

  io.make_folders(folder.current())
  folder.tidy_up()
  folder
}

fn OutputFolder.current(self) -> Path { "{@top}/layouts" }
fn OutputFolder.staging(self) -> Path { "{@top}/.layouts-next" }
fn OutputFolder.set_aside(self) -> Path { "{@top}/.layouts-old" }
fn OutputFolder.manifest_file(self) -> Path { "{@top}/.layouts-manifest" }

pub fn OutputFolder.load(self) -> Saved { layout_files.load(@current()) }

// Replaces `previous`, which `load` returned, with `next`. Returns the agencies whose layouts
// changed. The others' files keep their bytes and their times, which show whose radios are stale.
//
// `announce` gets each of those agencies as soon as the folders are swapped, since their layouts
// have changed even if the rest then fails.
//
// `used` has the agencies whose templates were used, whether or not that changed anything. It only
// matters if someone saves a layout meanwhile. For those agencies the template wins, and the saved
// file gets .old added. For any other, the saved file takes the place of the one that was read.
pub fn OutputFolder.publish(
  self,
  previous: Saved,
  next: County,
  used: Set<Text>,
  announce: fn(Str),
) -> List<Text> {
  // The folders aren't swapped until each agency's file is ready: either written with its own
  // layout's text, or copied because that text hasn't changed.
  claim before io.swap(_, _) {
    every agency, layout in next.layouts {
      (any OutputFolder.stage(_, staged, text, is_copy) returned _ {
        staged == agency and not is_copy and text == layout_csv.encode(layout)
      })
        or ((any OutputFolder.stage(_, staged, text, is_copy) returned _ {
          staged == agency and is_copy and previous.texts.get(agency) == text
        })
          and previous.county.layouts.get(agency) is some(was)
          and layout_csv.encode(was) == layout_csv.encode(layout))
    }
  }

  claim before io.swap(_, _) { io.sync returned _ }

  // Rule 9: a layout that's the same as before is never written afresh.
  claim before OutputFolder.stage(_, agency, _, is_copy) {
    is_copy or next.layouts.get(agency) != previous.county.layouts.get(agency)
  }

  // They're only left as they are if no agency's text has changed.
  claim if succeeds {
    io.swap returned true
      or (io.swap returned false and io.rename returned _)
      or every agency, layout in next.layouts {
        previous.county.layouts.get(agency) is some(was)
          and layout_csv.encode(was) == layout_csv.encode(layout)
      }
  }

  changed = changed_texts(previous.county, next)
  if changed.is_empty() { return [] }

  owners = ownership.list(@current())
  io.make_folders(@staging())
  for agency, _ in next.layouts {
    if changed.get(agency) is some(text) {
      @stage(agency, text, is_copy: false)
    } else {
      @stage(agency, previous.texts[agency], is_copy: true)
    }
  }

  io.sync(@staging())
  Manifest.of(previous.texts, changed, used).save(@manifest_file())
  is_swapped = io.swap(@staging(), @current(), durable: false)
  if not is_swapped {
    // This disk can't swap, so layouts/ is missing for a moment. After a crash, `open` puts it
    // back.
    io.rename(@current(), @set_aside())
    io.rename(@staging(), @current(), durable: false)
  }

  for agency, _ in changed { announce(agency) }
  io.sync(@top)

  // Someone may have run chown or chmod on a layout after its next version was made.
  ownership.pass_on_changes(owners, if is_swapped { @staging() } else { @set_aside() }, @current())
  @tidy_up()
  changed.keys()
}

fn changed_texts(previous: County, next: County) -> Map<Text, Text> {
  claim every agency, layout in next.layouts {
    if result.get(agency) is some(text) {
      text == layout_csv.encode(layout)
    } else {
      previous.layouts.get(agency) is some(was)
        and layout_csv.encode(was) == layout_csv.encode(layout)
    }
  }

  claim every agency, _ in result { next.layouts.get(agency) != previous.layouts.get(agency) }

  var changed = Map<Text, Text>()
  for agency, layout in next.layouts {
    text = layout_csv.encode(layout)
    if previous.layouts.get(agency).map(layout_csv.encode) != text { changed[agency] = text }
  }

  changed
}

// Writes an agency's file for the next set. It gets the owner, group and permissions of the one
// that it's to replace, and a copy gets its times too.
//
// Even a copy is written from `text`, since the file may have been saved again since it was read,
// or be half-written.
fn OutputFolder.stage(self, agency: Str, text: Str, is_copy: Bool) {
  claim if succeeds { io.File.add(_, text.bytes) returned _ }
  claim if succeeds {
    after io.File.add(_, _) returned _ { io.File.sync returned _ }
  }

  name = layout_files.name_of(agency)
  original: Path = "{@current()}/{name}"
  staged: Path = "{@staging()}/{name}"
  copied = if is_copy { some(metadata_of(original)) } else { none }
  file = io.create_new(staged, replacing: original)
  file.add(text)

  // `create_new` leaves out part of the mode, above all if this user can't keep the group.
  ownership.pass_on(original, staged)
  if copied is some(was) {
    file_details.set_metadata(file, modified: was.modified, accessed: was.accessed)
  }

  file.sync()
}

fn metadata_of(path: Path) -> unix.Metadata {
  file_details.metadata(path, follow: false) else fail io.error(path, :missing)
}

// The manifest has to outlast the spare folders, since it tells whose files are in them.
fn OutputFolder.tidy_up(self) {
  listed = Manifest.load(@manifest_file())
  for spare in [@staging(), @set_aside()] {
    if io.exists(spare) { rescue.sort_and_remove(spare, @current(), listed) }
  }

  if listed is not none { io.remove(@manifest_file()) }
}
