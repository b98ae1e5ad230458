// How a template's names, comments and size are taken.
import server/scenarios { read_file, run_command, write_file }
import ../fixtures { rows }
import ../main { with_empty_folders }
import ./steps { once, report_has, save_layout, with_county }

test "a talkgroup has one position, and keeps it, however its name is spaced" with scenarios {
  with_empty_folders(() => {
    write_file("in/fire.txt", "zone Interop\nshared IOP 1\nshared VTAC11\n")
    write_file("in/sheriff.txt", "zone Interop\nchannel Car to Car\nshared IOP1\nshared V-TAC 11\n")
    expect run_command(once).exit_code == 0
    expect rows("fire") == "Interop,1,IOP 1,yes Interop,2,VTAC11,yes"
    expect rows("sheriff") == "Interop,1,IOP1,yes Interop,2,V-TAC 11,yes Interop,3,Car to Car,no"
    expect read_file("out/report.txt")?.cut_text("Shared talkgroups:\n").1
      == "  Interop  1  IOP 1   fire, sheriff\n  Interop  2  VTAC11  fire, sheriff\n"

    write_file(
      "in/sheriff.txt",
      "zone Interop\nchannel Car to Car\nshared VTAC \u{2013} 11\nshared iop_1\n",
    )
    write_file("in/ems.txt", "zone Mutual Aid\nshared IOP-1\n")
    result = run_command(once)
    expect result.exit_code == 1 and result.stderr.contains("IOP-1") and rows("ems") is none
    expect not result.stderr.contains("position changed")
    expect rows("fire") == "Interop,1,IOP 1,yes Interop,2,VTAC11,yes"
    expect rows("sheriff")
      == "Interop,1,iop_1,yes Interop,2,VTAC \u{2013} 11,yes Interop,3,Car to Car,no"
  })
}

test "an agency can't list its own channel twice by spacing it differently" with scenarios {
  with_empty_folders(() => {
    write_file("in/fire.txt", "zone Main\nchannel TAC 1 1\nchannel tac1-1\n")
    result = run_command(once)
    expect result.exit_code == 1 and result.stderr.contains("already")
  })
}

test "names and zones that only look alike are kept apart" with scenarios {
  with_empty_folders(() => {
    write_file(
      "in/fire.txt",
      """
        zone Zone 1
        shared TAC 1-1
        shared TAC 11
        channel TAC #2
        channel Ops#A
        zone Zone1
        channel RPT
        channel RPT-
        channel ---
        channel ----

        """,
    )

    expect run_command(once).exit_code == 0
    expect rows("fire")
      == "Zone 1,1,TAC 1-1,yes Zone 1,2,TAC 11,yes Zone 1,3,TAC #2,no Zone 1,4,Ops#A,no "
        + "Zone1,1,RPT,no Zone1,2,RPT-,no Zone1,3,---,no Zone1,4,----,no"
  })
}

test "old layouts that spell a talkgroup differently are only used if they agree" with scenarios {
  with_empty_folders(() => {
    write_file("in/fire.txt", "zone Interop\nshared IOP 1\n")
    write_file("in/sheriff.txt", "zone Interop\nshared IOP1\n")
    save_layout("fire", ["Interop,1,IOP 1,yes"])
    save_layout("sheriff", ["Interop,2,IOP1,yes"])
    result = run_command(once)
    expect result.exit_code == 3 and result.stderr.contains("disagree")
    expect report_has("it's at Interop/1 for fire, but at Interop/2 for sheriff")
    expect rows("fire") == "Interop,1,IOP 1,yes" and rows("sheriff") == "Interop,2,IOP1,yes"

    save_layout("fire", ["Interop,2,IOP 1,yes", "Interop,3,IOP-1,yes"])
    expect run_command(once).exit_code == 3 and report_has("the layout of fire is damaged")

    save_layout("fire", ["Interop,2,IOP 1,yes"])
    expect run_command(once).exit_code == 0
    expect rows("fire") == "Interop,2,IOP 1,yes" and rows("sheriff") == "Interop,2,IOP1,yes"
  })
}

test "a comment after a name is refused, and doesn't become part of it" with scenarios {
  with_empty_folders(() => {
    write_file("in/fire.txt", "zone Interop\nshared 8CALL90\n")
    write_file("in/sheriff.txt", "zone Interop\nshared 8CALL90 # calling channel\n")
    result = run_command(once)
    expect result.exit_code == 1 and result.stderr.contains("comment")
    expect report_has("sheriff (no layout): line 2: a comment needs a line of its own\n")
    expect rows("fire") == "Interop,1,8CALL90,yes" and rows("sheriff") is none

    write_file("in/fire.txt", "# County Fire\nzone Main #day shift\nchannel Dispatch\n")
    expect run_command(once).exit_code == 1
    expect report_has("fire (previous layout left in place): line 2: a comment needs a line")
  })
}

test "an old layout with a comment in a name stays until its template is corrected" with scenarios {
  with_empty_folders(() => {
    write_file("in/fire.txt", "zone Interop\nshared 8CALL90\n")
    write_file("in/sheriff.txt", "zone Interop\nshared 8CALL90 # calling channel\n")
    save_layout("fire", ["Interop,3,8CALL90,yes"])
    save_layout("sheriff", ["Interop,4,8CALL90 # calling channel,yes"])
    expect run_command(once).exit_code == 1
    expect rows("sheriff") == "Interop,4,8CALL90 # calling channel,yes"

    write_file("in/sheriff.txt", "zone Interop\n# calling channel\nshared 8CALL90\n")
    result = run_command(once)
    expect result.exit_code == 0 and result.stderr.contains("Interop/3")
    expect rows("fire") == "Interop,3,8CALL90,yes" and rows("sheriff") == rows("fire")
  })
}

test "a template of a million bytes is read, and a larger one is unfittable" with scenarios {
  with_county(() => {
    write_file("in/fire.txt", "zone Z\nchannel First\n#".pad_end(1_000_000))
    expect run_command(once).exit_code == 0 and rows("fire") == "Z,1,First,no"
    write_file("in/fire.txt", "zone Z\nchannel Second\n#".pad_end(1_000_001))
    expect run_command(once).exit_code == 1 and rows("fire") == "Z,1,First,no"
    expect report_has("fire (previous layout left in place): the template is too large")
  })
}
