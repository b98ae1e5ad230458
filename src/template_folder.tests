import clock { FakeRandom }
import file_details
import ./fixtures { disk_with_fire }

const valid = "zone A\nchannel B\n"

with Fs, Disk, FileInfo, FileControl = disk_with_fire(), Random = FakeRandom.new()

test "editors' files are passed over, and other files are listed" {
  for name in [".fire.txt.swp", "fire.txt~", "~$fire.txt", "#fire.txt#", "ems.TXT", "old/ems.txt"] {
    Fs.write_file("in/{name}", valid)
  }

  contents = load("in")
  expect contents.templates.keys() == ["fire"] and contents.problems.is_empty()
  expect contents.other_files == ["ems.TXT", "old"]
}

test "an agency's name can start with a number sign" {
  Fs.write_file("in/#5 Fire.txt", valid)
  expect load("in").templates.keys() == ["#5 Fire", "fire"]
}

test "a file that can't be used is that agency's problem alone" {
  Fs.write_file("in/binary.txt", [0xff])
  Fs.write_file("in/empty.txt", "")
  Fs.write_file("in/private.txt", valid)
  file_details.chmod("in/private.txt", 0)
  io.make_folders("in/folder.txt")
  file_details.make_symlink("fire.txt", "in/link.txt")

  contents = load("in")
  expect contents.templates.keys() == ["fire"]
  expect contents.problems == Map.of_pairs([
    ("binary", Problem.unreadable(:not_utf8)),
    ("empty", :flawed(:no_channels)),
    ("folder", :unreadable(:not_file)),
    ("link", :unreadable(:not_file)),
    ("private", :unreadable(:denied)),
  ])
}

test "a template isn't used until its writer has closed it" {
  file = io.open_to_write("in/fire.txt")
  expect load("in").problems.get("fire") == :being_written
  file.close()
  expect load("in").templates.has("fire")
}

test "a file that's too large is refused for that, whatever else is wrong, and isn't retried" {
  Fs.write_file("in/dump.txt", List.filled(1_000_001, u8(0xff)))
  _writer = io.open_to_write("in/dump.txt")
  contents = load("in")
  expect contents.templates.keys() == ["fire"]
  expect contents.problems["dump"] == :too_large and not contents.problems["dump"].may_pass()
}

test "if one agency's template is asked for, the others are only named" {
  for name in ["Fire.txt", "fire.txt.txt", "~ems.txt", "notes"] {
    Fs.write_file("in/{name}", valid)
  }

  Fs.write_file("in/empty.txt", "")
  contents = load("in", "fire")
  expect contents.templates.keys() == ["fire"] and contents.problems.is_empty()
  expect contents.unread == Set.of(["Fire", "empty", "fire.txt"])
  expect contents.other_files == ["notes"]
}

test "a missing folder isn't taken for an empty one" {
  expect load("elsewhere") fails io.Error { reason: :missing, .. }
}
