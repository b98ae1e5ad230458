// Gets rid of a spare folder of layouts. It may have been layouts/ until the swap, so anything that
// people left or saved in it is first moved to the layouts/ that took its place.
import file_changes
import io
import logging
import ./layout_files
import ./manifest { Manifest }

// What a spare folder can have in it.
type Leftover =
  | own_layout                                    // The rebuild read or wrote it.
  | saved_layout(agency: Str, may_replace: Bool)  // Someone saved it during the rebuild.
  | other_file

pub fn sort_and_remove(spare: Path, current: Path, listed: Manifest?) {
  _ = file_changes.remove_temps(spare)

  // More can arrive, from a shell that was in layouts/ before the swap.
  loop {
    names = io.list_names(spare)
    if names.is_empty() { break }
    for name in names {
      file: Path = "{spare}/{name}"
      match identify(name, spare, current, listed) {
        :own_layout => io.remove(file, durable: false)
        :other_file => _ = move_back(file, current, name)
        :saved_layout(agency, may_replace) => restore_layout(file, current, agency, may_replace)
      }
    }
  }

  io.remove(spare)
}

fn identify(name: Str, spare: Path, current: Path, listed: Manifest?) -> Leftover {
  agency = layout_files.agency_of(name) else return :other_file

  // With no manifest, the folder was never layouts/, and its layouts may be half-written.
  known = listed else return :own_layout
  if known.has_file(spare, agency) { return :own_layout }

  // It may replace a mere copy of its older version, but not what a template has just made.
  :saved_layout(agency, known.is_left_in_place(current, agency))
}

// Rule 12: the layout is kept, under another name if need be.
fn restore_layout(file: Path, current: Path, agency: Str, may_replace: Bool) {
  name = layout_files.name_of(agency)
  is_swapped = may_replace and swap_back(file, "{current}/{name}")
  kept_as = if is_swapped { name } else { move_back(file, current, name) }
  logging.warn("layout saved during a rebuild", [("agency", "{agency}"), ("kept_as", "{kept_as}")])
}

// Puts a file in place of the copy of its older version, and returns whether it could. A rename
// would delete whatever had been saved over that copy in the last moment.
fn swap_back(file: Path, older: Path) -> Bool {
  io.swap(file, older) catch io.Error { reason: :busy, .. } { false }
}

// Returns the name that it got. Its own may be taken: by a new layout, or after a crash by the same
// file or one that's been saved since.
fn move_back(file: Path, current: Path, name: Str) -> Text {
  to: Path = "{current}/{name}"
  if not io.exists(to) {
    io.rename_new(file, to)
  } else if io.is_same_file(file, to) {
    io.remove(file)
  } else {
    return move_back(file, current, "{name}.old")
  }

  name
}
