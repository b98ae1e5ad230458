// Reads the folder of templates, in which AGENCY.txt is an agency's.
import io
import system
import ./templates { Flaw, Template }

const max_template_bytes = 1_000_000

// Why a template's file can't be used.
pub type Problem = flawed(Flaw) | unreadable(system.FsError) | too_large | being_written

pub fn Problem.message(self) -> Text {
  match self {
    :flawed(flaw) => flaw.message()
    :unreadable(reason) => "the template can't be read: {reason}"
    :too_large => "the template is too large, at over {max_template_bytes.with_commas()} bytes"
    :being_written => "the template is still being written"
  }
}

// Whether it may go away without any change to the file.
pub fn Problem.may_pass(self) -> Bool {
  match self {
    :flawed(_) | :too_large => false
    :unreadable(reason) => reason is not :not_file | :not_utf8 | :denied
    :being_written => true
  }
}

// Both maps are by agency.
pub data Contents {
  templates: Map<Text, Template> = Map(),
  problems: Map<Text, Problem> = Map(),
  unread: Set<Text> = Set(),  // the other agencies, if only one's template was asked for
  other_files: List<Text> = [],
}

// Editors give their backups, locks and unfinished saves such names.
pub fn is_temporary(name: Str) -> Bool {
  name.starts_with(".") or name.starts_with("~") or name.ends_with("#") or name.ends_with("~")
}

pub fn agency_of(name: Str) -> Str? {
  if is_temporary(name) { none } else { name.strip_suffix(".txt") }
}

// Returns false if the folder can't be read, which is for a rebuild to report.
pub fn lacks(path: Path, agency: Str) -> Bool {
  names = io.list_names(path) catch _ { return false }
  not names.any(name => agency_of(name) == agency)
}

pub data NoSuchTemplate {}

// Reads every template, or else just the one that `only` names. Fails only if that one isn't there,
// or the folder itself can't be read.
pub fn load(path: Path, only: Text? = none) -> Contents {
  // However large a file is, no more than a million bytes of it are taken in.
  claim before io.Folder.read(_, _, limit) { limit <= 1_000_000 }
  claim never uses files except [
    io.Folder.open_to_read,
    io.Folder.list_names,
    io.Folder.stat,
    io.Folder.is_open_for_writing,
    io.Folder.read,
  ]

  // The chosen template is accounted for, and no other's edits or mistakes are taken in.
  claim if succeeds and only is some(chosen) {
    every agency: Text {
      (result.templates.has(agency) or result.problems.has(agency)) == (agency == chosen)
    }
  }

  folder = io.Folder.open_to_read(path)
  var contents = Contents {}
  for name in folder.list_names() {
    if is_temporary(name) { continue }
    agency = agency_of(name) else {
      contents.other_files.push(name)
      continue
    }

    if only is some(chosen) and agency != chosen {
      contents.unread.add(agency)
      continue
    }

    contents.templates[agency] = read_template(folder, name) catch e {
      contents.problems[agency] = match e {
        Problem(problem) => problem
        Flaw(flaw) => :flawed(flaw)
        io.Error(failure) => :unreadable(failure.reason)
      }

      continue
    }
  }

  if only is not none and contents.templates.is_empty() and contents.problems.is_empty() {
    fail NoSuchTemplate {}
  }

  contents
}

fn read_template(folder: io.Folder, name: Str) -> Template {
  before = folder.stat(name) else fail Problem.unreadable(:missing)

  // A pipe could block for ever, and the watch wouldn't see edits at the far end of a link.
  if before.kind != :file { fail Problem.unreadable(:not_file) }
  if before.size > max_template_bytes { fail Problem.too_large }
  bytes = folder.read(name, max_bytes: max_template_bytes)  // It may have grown since.

  // The first half of a template is usually a valid template, with channels missing.
  if folder.is_open_for_writing(name) == true or folder.stat(name) != before {
    fail Problem.being_written
  }

  templates.parse(bytes.utf8() else fail Problem.unreadable(:not_utf8))
}
