// Where channels are put, and what becomes of a template that doesn't fit.
import server/scenarios { run_command, write_file }
import ../fixtures { rows }
import ../main { with_empty_folders }
import ../samples { talkgroups }
import ./steps {
  first_fire, iop_zone, knob, once, report_has, save_layout, save_template, with_county,
}

// Fire lists this many channels of its own, and then IOP 1.
fn save_fire_with_own(count: Int) {
  own = List.filled_by(count, offset => "  channel Tac {offset + 1}\n").join("")
  write_file("in/fire.txt", "zone Interop\n{own}  shared IOP 1\n")
}

test "every agency gets a layout, with the shared talkgroups at the same positions" with scenarios {
  with_county(() => {
    result = run_command(once)
    expect result.exit_code == 0
    expect rows("fire") == first_fire
    expect rows("sheriff")
      == "Interop,1,Car,no Interop,2,IOP1,yes Interop,3,IOP2,yes Patrol,1,Dispatch,no"
    expect report_has("Templates: 2 fitted, 0 unfittable")
    expect result.stderr.contains(`"msg":"rebuilt","layouts":2,"changed":2,"unfittable":0}`)
  })
}

test "an unfittable template is reported and logged, and its layout still binds the others"
    with scenarios {
  with_county(() => {
    _ = run_command(once)
    save_template(
      "fire",
      each("Aid: *IOP1", "Interop: *IOP1 *IOP1", "Interop: {talkgroups(1, 17)}", ""),
    )
    save_template("ems", "Interop: *IOP2 Medic")
    result = run_command(once)
    expect result.exit_code == 1
    expect rows("fire") == first_fire
    expect rows("ems") == "Interop,1,Medic,no Interop,3,IOP2,yes"
    expect report_has("Unfittable:\n  fire (previous layout left in place): ")
    expect result.stderr.contains(`"level":"warn","msg":"unfittable template","agency":"fire"`)
  })
}

test "a talkgroup can be a zone's sixteenth channel, and stays there if a seventeenth is added"
    with scenarios {
  with_empty_folders(() => {
    save_fire_with_own(15)
    write_file("in/sheriff.txt", "zone Interop\n  shared IOP 1\n  channel Car to Car\n")
    write_file("in/notes.md", "Not a template.\n")
    write_file("in/fire.txt~", "An editor's backup.\n")
    full = run_command(once)
    expect full.exit_code == 0 and full.stdout == "" and full.stderr.contains("rebuilt")

    save_fire_with_own(16)
    crowded = run_command(once)
    expect crowded.exit_code == 1 and crowded.stderr.contains("17 channels")
    expect knob("fire")?.ends_with("15 Tac 15, 16 IOP 1") == true
    expect knob("sheriff") == "1 Car to Car, 16 IOP 1"
    expect report_has("Ignored, since a template's name ends in .txt:\n  notes.md\n\n")
  })
}

test "a talkgroup changes zone when the last template is edited, and keeps its position"
    with scenarios {
  with_empty_folders(() => {
    write_file("in/fire.txt", iop_zone("Mutual Aid", 1))
    write_file("in/sheriff.txt", iop_zone("Interop", 1))
    for agency in ["fire", "sheriff"] { save_layout(agency, ["Interop,5,IOP 1,yes"]) }
    first_edit = run_command(once)
    expect first_edit.exit_code == 1 and first_edit.stderr.contains("for sheriff")
    expect rows("fire") == "Interop,5,IOP 1,yes" and rows("sheriff") == rows("fire")

    write_file("in/sheriff.txt", iop_zone("Mutual Aid", 1))
    last_edit = run_command(once)
    expect last_edit.exit_code == 0 and last_edit.stderr.contains("Mutual Aid/5")
    expect rows("fire") == "Mutual Aid,5,IOP 1,yes" and rows("sheriff") == rows("fire")
  })
}

test "when a new agency carries two talkgroups at one position, the less carried one moves"
    with scenarios {
  with_empty_folders(() => {
    for (agency, name) in [("ems", "IOP 1"), ("fire", "IOP 2"), ("parks", "IOP 2")] {
      write_file("in/{agency}.txt", "zone Interop\n  shared {name}\n")
      save_layout(agency, ["Interop,1,{name},yes"])
    }

    write_file("in/sheriff.txt", iop_zone("Interop", 2))
    result = run_command(once)
    expect result.exit_code == 0 and result.stderr.contains("IOP 1")
    expect knob("sheriff") == "1 IOP 2, 2 IOP 1" and knob("ems") == "2 IOP 1"
    expect knob("fire") == "1 IOP 2" and knob("parks") == "1 IOP 2"
  })
}

test "each changed position is logged, and a shared talkgroup's as a warning" with scenarios {
  with_county(() => {
    _ = run_command(once)
    save_template("fire", "Aid: *IOP1 Interop: *IOP2 Staging Rehab")
    save_template("sheriff", "Aid: *IOP1 Interop: *IOP2 Car Patrol: Dispatch")
    logged = run_command(once).stderr.lines().filter(line => line.contains("position changed"))
    expect logged.map(line => line.cut_text(`"level":`).1 else "") == [
      `"warn","msg":"position changed","agency":"fire","channel":"IOP1","from":"Interop/2","to":"Aid/2"}`,
      `"info","msg":"position changed","agency":"fire","channel":"Rehab","from":"none","to":"Interop/2"}`,
      `"warn","msg":"position changed","agency":"sheriff","channel":"IOP1","from":"Interop/2","to":"Aid/2"}`,
    ]
  })
}
