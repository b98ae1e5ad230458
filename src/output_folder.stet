// Keeps the layouts on disk, as layouts/AGENCY.csv beside report.txt. They're the program's only
// state.
//
// A talkgroup that moves has to move in every file at once. So the next set is written to a folder
// of its own, which is then swapped with layouts/.
import file_changes
import file_details
import io
import logging
import ./layout_csv
import ./layouts { County, Layout }
import ./manifest { Manifest }
import ./ownership

// Holding one keeps every other rebuild out of the folder.
pub type OutputFolder { top: Path, lock: io.Lock }

// Waits for any other rebuild to end, and tidies up after one that was interrupted.
pub fn OutputFolder.open(top: Path) -> OutputFolder {
  io.make_folders(top)
  folder = OutputFolder { top, lock: io.lock("{top}/") }

  // An earlier run may have renamed a folder and not synced it. That has to last before the other
  // set is removed.
  io.sync(top)
  if not io.exists(folder.current()) and io.exists(folder.set_aside()) {
    io.rename(folder.set_aside(), folder.current())
  }

  io.make_folders(folder.current())
  folder.clear_spares()
  folder
}

fn OutputFolder.current(self) -> Path { "{@top}/layouts" }
fn OutputFolder.staging(self) -> Path { "{@top}/.layouts-next" }
fn OutputFolder.set_aside(self) -> Path { "{@top}/.layouts-old" }
fn OutputFolder.manifest_file(self) -> Path { "{@top}/.layouts-manifest" }

// Spreadsheets make files such as ~$fire.csv beside one that they have open.
fn agency_of(file_name: Str) -> Str? {
  if file_name.starts_with(".") or file_name.starts_with("~") { return none }
  file_name.strip_suffix(".csv")
}

// Someone has changed a layout by hand. Guessing at what it held could move a talkgroup that's
// still on that agency's radios.
pub data DamagedLayout { agency: Text, reason: LogLine }

pub DamagedLayout is Shown {
  fn text(self) -> LogLine {
    "the layout of {@agency} is damaged, so mend or remove it: {@reason}"
  }
}

// The layouts, and the text of each agency's file.
pub data Saved { county: County, texts: Map<Text, Text> }

pub fn OutputFolder.load(self) -> Saved {
  var found = Map<Text, Layout>(), texts = Map<Text, Text>()
  folder = io.Folder.open_to_read(@current())
  for name in folder.list_names() {
    agency = agency_of(name) else continue
    text = folder.read_text(name)
    found[agency] = layout_csv.decode(text) catch damage {
      fail DamagedLayout { agency, reason: "{damage}" }
    }

    texts[agency] = text
  }

  Saved { county: County.of(found), texts }
}

// Replaces `previous`, which `load` returned, with `next`. Returns the agencies whose layouts
// changed. The others' files keep their bytes and their times, which show whose radios are stale.
//
// `announce` gets each of those agencies as soon as the folders are swapped, since their layouts
// have changed even if the rest then fails.
//
// `rebuilt` has the agencies whose templates were used, whether or not that changed anything.
pub fn OutputFolder.publish(
  self,
  previous: Saved,
  next: County,
  rebuilt: Set<Text>,
  announce: fn(Str),
) -> List<Text> {
  // The folders aren't swapped until each agency's file is ready: either written with its own
  // layout's text, or copied because that text hasn't changed.
  claim before io.swap(_, _) {
    every agency, layout in next.layouts {
      (any OutputFolder.stage(_, staged, text) returned _ {
        staged == agency and text == layout_csv.encode(layout)
      })
        or ((any OutputFolder.stage_unchanged(_, staged, text) returned _ {
          staged == agency and previous.texts.get(agency) == text
        })
          and previous.county.layouts.get(agency) is some(was)
          and layout_csv.encode(was) == layout_csv.encode(layout))
    }
  }

  claim before io.swap(_, _) { io.sync returned _ }

  // Rule 9: a layout that's the same as before is never written afresh.
  claim before OutputFolder.stage(_, agency, _) {
    next.layouts.get(agency) != previous.county.layouts.get(agency)
  }

  // They're only left as they are if no agency's text has changed.
  claim if succeeds {
    io.swap returned true
      or (io.swap returned false and io.rename returned _)
      or every agency, layout in next.layouts {
        previous.county.layouts.get(agency) is some(was)
          and layout_csv.encode(was) == layout_csv.encode(layout)
      }
  }

  changed = changed_texts(previous.county, next)
  if changed.is_empty() { return [] }

  owners = ownership.list(@current())
  io.make_folders(@staging())
  for agency, _ in next.layouts {
    if changed.get(agency) is some(text) {
      @stage(agency, text)
    } else {
      @stage_unchanged(agency, previous.texts[agency])
    }
  }

  io.sync(@staging())
  manifest_of(previous, changed, rebuilt).save(@manifest_file())
  is_swapped = io.swap(@staging(), @current(), durable: false)
  if not is_swapped {
    // This disk can't swap, so layouts/ is missing for a moment. After a crash, `open` puts it
    // back.
    io.rename(@current(), @set_aside())
    io.rename(@staging(), @current(), durable: false)
  }

  for agency, _ in changed { announce(agency) }
  io.sync(@top)

  // Someone may have run chown or chmod on a layout after its next version was made.
  ownership.pass_on_changes(owners, if is_swapped { @staging() } else { @set_aside() }, @current())
  @clear_spares()
  changed.keys()
}

fn manifest_of(previous: Saved, changed: Map<Text, Text>, rebuilt: Set<Text>) -> Manifest {
  var listed = Manifest.new()
  for agency, text in previous.texts {
    listed.add(agency, text, if rebuilt.has(agency) { :rebuilt } else { :left_in_place })
  }

  for agency, text in changed { listed.add(agency, text, :rebuilt) }
  listed
}

fn changed_texts(previous: County, next: County) -> Map<Text, Text> {
  claim every agency, layout in next.layouts {
    if result.get(agency) is some(text) {
      text == layout_csv.encode(layout)
    } else {
      previous.layouts.get(agency) is some(was)
        and layout_csv.encode(was) == layout_csv.encode(layout)
    }
  }

  claim every agency, _ in result { next.layouts.get(agency) != previous.layouts.get(agency) }

  var changed = Map<Text, Text>()
  for agency, layout in next.layouts {
    text = layout_csv.encode(layout)
    if previous.layouts.get(agency).map(layout_csv.encode) != text { changed[agency] = text }
  }

  changed
}

fn OutputFolder.stage(self, agency: Str, text: Str) {
  claim if succeeds { io.File.add(_, text.bytes) returned _ }
  claim if succeeds {
    after io.File.add(_, _) returned _ { io.File.sync returned _ }
  }

  @write_staged(agency, text).sync()
}

// `text` is what was read. The file may have been saved again since, or be half-written.
fn OutputFolder.stage_unchanged(self, agency: Str, text: Str) {
  claim if succeeds { io.File.add(_, text.bytes) returned _ }
  claim if succeeds {
    after io.File.add(_, _) returned _ { io.File.sync returned _ }
  }

  original: Path = "{@current()}/{agency}.csv"
  was = file_details.metadata(original, follow: false) else fail io.error(original, :missing)
  file = @write_staged(agency, text)
  file_details.set_metadata(file, modified: was.modified, accessed: was.accessed)
  file.sync()
}

// The file gets the owner, group and permissions of the one that it's to replace.
fn OutputFolder.write_staged(self, agency: Str, text: Str) -> io.File {
  original: Path = "{@current()}/{agency}.csv"
  staged: Path = "{@staging()}/{agency}.csv"
  file = io.create_new(staged, replacing: original)
  file.add(text)

  // `create_new` leaves out part of the mode, above all if this user can't keep the group.
  ownership.pass_on(original, staged)
  file
}

fn report_in(top: Path) -> Path { "{top}/report.txt" }

pub fn OutputFolder.save_report(self, text: Str) { io.save(report_in(@top), text) }

// This needs no OutputFolder, since opening one may be what failed.
pub fn report_failure(top: Path, text: Str) {
  io.save(report_in(top), text) catch io.Error { reason: :full, .. } {
    // That may make room, and otherwise no report is better than one that's out of date.
    io.remove(report_in(top))
    io.save(report_in(top), text)
  }
}

// Removes the layouts that aren't current. Anything that people left or saved among them is moved
// back to layouts/.
//
// The manifest is there from just before the swap until this ends. Without one, a spare folder was
// never layouts/, so every layout in it is the program's own, and may be half-written.
fn OutputFolder.clear_spares(self) {
  listed = Manifest.load(@manifest_file())
  for spare in [@staging(), @set_aside()] {
    if not io.exists(spare) { continue }
    _ = file_changes.remove_temps(spare)

    // More can arrive, from a shell that was in layouts/ before the swap.
    loop {
      names = io.list_names(spare)
      if names.is_empty() { break }
      for name in names { @clear_spare(spare, name, listed) }
    }

    io.remove(spare)
  }

  if listed is not none { io.remove(@manifest_file()) }
}

fn OutputFolder.clear_spare(self, spare: Path, name: Str, listed: Manifest?) {
  from: Path = "{spare}/{name}"
  agency = agency_of(name) else {
    _ = @move_back(from, name)
    return
  }

  if listed is some(known) and known.origin_of(spare, agency) is none {
    is_copy = known.origin_of(@current(), agency) == :left_in_place
    kept_as = if is_copy and @swap_back(spare, name) { copy name } else { @move_back(from, name) }
    logging.warn("layout saved during a rebuild", [
      ("agency", "{agency}"),
      ("kept_as", "{kept_as}"),
    ])
  } else {
    io.remove(from, durable: false)
  }
}

// Puts a file in place of the copy of its older version, and returns whether it could. A rename
// would delete whatever had been saved over that copy in the last moment.
fn OutputFolder.swap_back(self, spare: Path, name: Str) -> Bool {
  io.swap("{spare}/{name}", "{@current()}/{name}") catch io.Error { reason: :busy, .. } { false }
}

// Returns the name that it got. Its own may be taken: by a new layout, or after a crash by the same
// file or one that's been saved since.
fn OutputFolder.move_back(self, from: Path, name: Str) -> Text {
  to: Path = "{@current()}/{name}"
  if not io.exists(to) {
    io.rename_new(from, to)
  } else if io.is_same_file(from, to) {
    io.remove(from)
  } else {
    return @move_back(from, "{name}.old")
  }

  name
}
