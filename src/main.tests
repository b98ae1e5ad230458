// Tests of the command line. The other tests of the whole program are in scenes/, by subject.
import server/scenarios { read_file, run_command, write_file }
import ./fixtures { rows }
import ./samples { template_text }
import ./scenes/steps { run_only, save_layout, save_template, with_county }

pub fn with_empty_folders(scene: fn()) { scenarios.run(main, autostart: false, scene) }

test "folders that are missing or overlap are refused" with scenarios {
  with_county(() => {
    expect run_command(each("in", "missing out", "in in", "in in/out", "in .")).exit_code == 2
    expect run_command("missing out").stderr == "zone-keeper: \"missing\": no such file or folder\n"
    expect read_file("in/report.txt") is none and read_file("out/report.txt") is none
  })
}

test "--only is refused if it's repeated or has no --once" with scenarios {
  with_county(() => {
    (options, reason) = each(
      ("--only fire", "--only needs --once"),
      ("--once --only fire --only sheriff", "--only was given twice"),
      ("--once --only fire --only fire", "--only was given twice"),
    )

    result = run_command("{options} in out")
    expect result.exit_code == 2 and result.stderr.contains(reason)
    expect read_file("out/report.txt") is none and rows("fire") is none
    expect run_command("--once --once in out").exit_code == 0
  })
}

test "--only takes nothing but a template's exact name" with scenarios {
  with_county(() => {
    save_template("~ems", "Z: a")
    write_file("in/notes", template_text("Z: a"))
    write_file("in/old/jail.txt", template_text("Z: a"))
    save_layout("parks", ["Z,1,a,no"])
    agency = each("Fire", "fir", "fire.txt", "../in/fire", "~ems", "notes", "old/jail", "parks")
    result = run_only(agency)
    expect result.exit_code == 2 and result.stderr.contains(agency)
    expect result.stderr.starts_with("zone-keeper: there's no template for ")
    expect read_file("out/report.txt") is none and rows("fire") is none
  })
}
