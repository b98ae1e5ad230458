// Layouts that people have removed or changed, or that a failure has left behind.
import io
import server/scenarios { check_all_or_nothing, remove_file, run_command, write_file }
import ../fixtures { rows }
import ../main { with_empty_folders }
import ./steps { first_fire, knob, once, report_has, save_layout, save_template, with_county }

test "an agency is retired by removing both its template and its layout" with scenarios {
  with_county(() => {
    _ = run_command(once)
    remove_file("in/fire.txt")
    expect run_command(once).exit_code == 0
    expect rows("fire") == first_fire and report_has("no template, left in place:\n  fire\n")
    remove_file("out/layouts/fire.csv")
    expect run_command(once).exit_code == 0
    expect rows("fire") is none and not report_has("fire")
  })
}

test "a damaged layout stops the rebuild, and the report says so" with scenarios {
  with_county(() => {
    _ = run_command(once)
    write_file("out/layouts/sheriff.csv", "oops")
    save_template("fire", "Interop: *IOP1")
    expect run_command(once).exit_code == 3
    expect rows("fire") == first_fire and report_has("the layout of sheriff is damaged")
    remove_file("out/layouts/sheriff.csv")
    expect run_command(once).exit_code == 0
  })
}

test "a layout with a position off the knob stops the rebuild, even if it has no template"
    with scenarios {
  with_empty_folders(() => {
    write_file("in/fire.txt", "zone Interop\n  shared IOP 1\n  channel Staging\n")
    save_layout("fire", ["Interop,1,IOP 1,yes"])
    save_layout("sheriff", ["Interop,17,IOP 1,yes"])
    result = run_command(once)
    expect result.exit_code == 3 and result.stderr.contains("damaged")
    expect knob("fire") == "1 IOP 1" and knob("sheriff") == "17 IOP 1"
  })
}

test "a layout that was edited to disagree is named, even if it's the first" with scenarios {
  with_county(() => {
    save_template("ems", "Interop: *IOP1")
    _ = run_command(once)
    write_file("out/layouts/ems.csv", "zone,position,channel,shared\nInterop,9,IOP1,yes\n")
    result = run_command(once)
    expect result.exit_code == 3 and result.stderr.contains("ems") and report_has("ems")
    expect not report_has("the layout of fire is damaged")
  })
}

test "whatever fails, a talkgroup moves in every layout or in none" with scenarios {
  with_county(() => {
    _ = run_command(once)
    save_template("fire", "Aid: *IOP1 *IOP2")
    save_template("sheriff", "Aid: *IOP1 *IOP2")
    check_all_or_nothing(once, ignored_files: ["out/report.txt"])
  })
}

test "layouts that a crash left set aside are put back, and half-written ones are dropped"
    with scenarios {
  with_empty_folders(() => {
    write_file("in/fire.txt", "zone Interop\n  channel Staging\n  shared IOP 1\n")
    write_file("out/.layouts-old/fire.csv", "zone,position,channel,shared\nInterop,1,IOP 1,yes\n")
    write_file("out/.layouts-next/fire.csv", "zone,posi")
    result = run_command(once)
    expect result.exit_code == 0 and result.stderr.contains("Interop/2")
    expect knob("fire") == "1 IOP 1, 2 Staging"
    expect io.list_names("out") == ["layouts", "report.txt"]
  })
}
