// Templates that fix positions with `at`.
import server/scenarios { run_command, write_file }
import ../fixtures { rows }
import ../main { with_empty_folders }
import ./steps { iop_zone, knob, once, report_has, save_layout }

// Fire fixes Dispatch and Mayday at the knob's stops. `calling` starts 8CALL90's line.
fn save_fire(calling: Str) {
  write_file(
    "in/fire.txt",
    "zone Interop\nat 1 channel Dispatch\nshared IOP 1\nchannel Staging\nAT 16 channel Mayday\n"
      + "{calling} 8CALL90\n",
  )
}

fn save_sheriff(calling: Str, iop: Str = "shared") {
  write_file(
    "in/sheriff.txt",
    "zone Interop\n{calling} 8CALL90\n{iop} IOP 1\nchannel Car to Car\nchannel Meet at 5\n",
  )
}

test "fixed channels are placed, moved together, made room for and defended" with scenarios {
  with_empty_folders(() => {
    save_fire("at 9 shared")
    save_sheriff("shared")
    expect run_command(once).exit_code == 0
    expect knob("fire") == "1 Dispatch, 2 IOP 1, 3 Staging, 9 8CALL90, 16 Mayday"
    expect knob("sheriff") == "1 Car to Car, 2 IOP 1, 3 Meet at 5, 9 8CALL90"

    save_sheriff("at 6 shared")
    first_edit = run_command(once)
    expect first_edit.exit_code == 1 and first_edit.stderr.contains("8CALL90")
    expect not first_edit.stderr.contains("position changed")
    expect report_has(`sheriff (previous layout left in place): "8CALL90" is fixed at 6 here, but`)
    expect report_has("  Interop  9  8CALL90  fire, sheriff (fixed by fire)\n")

    save_fire("at 6 shared")
    last_edit = run_command(once)
    expect last_edit.exit_code == 0
    expect last_edit.stderr.contains(`"channel":"8CALL90","from":"Interop/9","to":"Interop/6"`)
    expect knob("fire") == "1 Dispatch, 2 IOP 1, 3 Staging, 6 8CALL90, 16 Mayday"
    expect knob("sheriff") == "1 Car to Car, 2 IOP 1, 3 Meet at 5, 6 8CALL90"
    expect report_has("  Interop  6  8CALL90  fire, sheriff (fixed by fire, sheriff)\n")

    write_file("in/ems.txt", "zone Interop\nat 2 channel Medical\nshared IOP 1\n")
    newcomer = run_command(once)
    expect newcomer.exit_code == 0 and newcomer.stderr.contains("Interop/2")
    expect knob("ems") == "2 Medical, 3 IOP 1"
    expect knob("fire") == "1 Dispatch, 2 Staging, 3 IOP 1, 6 8CALL90, 16 Mayday"
    expect knob("sheriff") == "1 Car to Car, 2 Meet at 5, 3 IOP 1, 6 8CALL90"

    save_sheriff("at 6 shared", iop: "at 16 shared")
    clash = run_command(once)
    expect clash.exit_code == 1 and clash.stderr.contains("Mayday")
    expect not clash.stderr.contains("position changed")
    expect report_has("1 unfittable\n\nUnfittable:\n  sheriff (previous layout left in place): ")
  })
}

test "a position that's off the knob or fixed twice is refused, with its line" with scenarios {
  with_empty_folders(() => {
    (text, line) = each(
      ("zone Main\nat 16 channel Mayday\nat 17 channel Spare\n", "line 3"),
      (
        "zone Main\nat 3 channel Ops\nzone Interop\nat 3 channel Staging\nat 03 shared IOP 1\n",
        "line 5",
      ),
    )

    write_file("in/fire.txt", text)
    result = run_command(once)
    expect result.exit_code == 1 and result.stderr.contains(line) and rows("fire") is none
  })
}

test "a talkgroup can't be fixed away from where a layout with no template has it" with scenarios {
  with_empty_folders(() => {
    write_file("in/fire.txt", "zone Interop\nat 4 shared IOP 1\n")
    save_layout("parks", ["Interop,3,IOP 1,yes"])
    result = run_command(once)
    expect result.exit_code == 1 and result.stderr.contains("parks")
    expect rows("fire") is none and rows("parks") == "Interop,3,IOP 1,yes"
  })
}

test "two talkgroups can't be fixed at one position if a third agency carries both" with scenarios {
  with_empty_folders(() => {
    write_file("in/ems.txt", "zone Interop\n  at 4 shared IOP 1\n")
    write_file("in/fire.txt", iop_zone("Interop", 2))
    write_file("in/parks.txt", "zone Interop\n  at 4 shared IOP 2\n")
    result = run_command(once)
    expect result.exit_code == 1 and result.stderr.contains("fire has both")
    expect knob("fire") == "2 IOP 2, 4 IOP 1" and knob("parks") is none
  })
}
