// Who wins when templates conflict, and what the others are told.
import server/scenarios { run_command, write_file }
import ../fixtures { rows }
import ../main { with_empty_folders }
import ./steps { iop_zone, knob, once, report_has, run_only, save_layout }

const agreeing: [Str] = ["ems", "fire", "sheriff"]
const four_iops = "Interop,1,IOP 1,yes Interop,2,IOP 2,yes Interop,3,IOP 3,yes Interop,4,IOP 4,yes"

const held_pair = `"IOP 1" is at 1 in the layout left in place for ems, and "IOP 2" is at 1 in the layout left in place for sheriff, but this template has both in zone "Interop"`

fn save_held_pair() {
  write_file("in/fire.txt", iop_zone("Interop", 2))
  save_layout("ems", ["Interop,1,IOP 1,yes"])
  save_layout("sheriff", ["Interop,1,IOP 2,yes"])
}

fn all_knobs() -> List<Text?> { ["ems", "fire", "sheriff"].map(knob) }

test "three agencies that agree beat two different typos" with scenarios {
  with_empty_folders(() => {
    has_layouts = each(false, true)
    own = if has_layouts { "zone Main\n  channel Dispatch\n" } else { "" }
    for agency in agreeing { write_file("in/{agency}.txt", own + iop_zone("Interop", 4)) }
    write_file("in/works.txt", own + iop_zone("Inter-op", 4))
    write_file("in/parks.txt", own + iop_zone("Intreop", 1))
    if has_layouts {
      for agency in agreeing + ["parks", "works"] { save_layout(agency, ["Main,1,Dispatch,no"]) }
    }

    result = run_command(once)
    expect result.exit_code == 1 and result.stderr.contains("for ems")
    expect result.stderr.contains("Interop/4") == has_layouts
    expect agreeing.all(agency => rows(agency)?.ends_with(four_iops) == true)
    expect report_has("3 fitted, 2 unfittable")
      and report_has("Fitted:\n  ems\n  fire\n  sheriff\n")

    write_file("in/works.txt", own + iop_zone("Interop", 4))
    mended = run_command(once)
    expect mended.exit_code == 1 and mended.stderr.contains("layout written")
    expect rows("works") == rows("ems") and report_has("1 unfittable\n\nUnfittable:\n  parks (")
  })
}

test "three agencies that agree beat two that fix other positions" with scenarios {
  with_empty_folders(() => {
    for agency in agreeing {
      write_file("in/{agency}.txt", iop_zone("Interop", 4, first: 1))
    }

    write_file("in/works.txt", iop_zone("Interop", 4, first: 5))
    write_file("in/parks.txt", iop_zone("Interop", 1, first: 9))
    result = run_command(once)
    expect result.exit_code == 1 and result.stderr.contains("ems, fire, sheriff")
    expect agreeing.all(agency => rows(agency) == four_iops)
    expect report_has("3 fitted, 2 unfittable")
  })
}

test "--only names the layouts that hold two talkgroups at one position" with scenarios {
  with_empty_folders(() => {
    save_held_pair()
    write_file("in/ems.txt", iop_zone("Interop", 1))
    write_file("in/sheriff.txt", "zone Interop\n  at 1 shared IOP 2\n")
    save_layout("fire", ["Interop,1,IOP 1,yes"])
    before = all_knobs()
    alone = run_only("fire")
    expect alone.exit_code == 1 and alone.stderr.contains("sheriff")
    expect report_has("fire (previous layout left in place): {held_pair}\n")
    expect all_knobs() == before

    everyone = run_command(once)
    expect everyone.exit_code == 0 and everyone.stderr.contains("Interop/2")
    expect knob("fire") == "1 IOP 2, 2 IOP 1"
  })
}

test "a full rebuild names layouts with no template that hold two talkgroups at one position"
    with scenarios {
  with_empty_folders(() => {
    save_held_pair()
    before = all_knobs()
    result = run_command(once)
    expect result.exit_code == 1 and result.stderr.contains("IOP 2")
    expect report_has("fire (no layout): {held_pair}\n") and all_knobs() == before
  })
}
