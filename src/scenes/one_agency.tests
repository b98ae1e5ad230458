// Rebuilding one agency with --only.
import server/scenarios { read_file, run_command, write_file }
import ../fixtures { rows }
import ../main { with_empty_folders }
import ./steps { first_fire, knob, once, report_has, run_only, save_template, with_county }

test "each agency's edits wait for a rebuild that covers it" with scenarios {
  with_empty_folders(() => {
    sheriff = "zone Interop\n  shared IOP 1\n  channel Car to Car\n"
    write_file("in/fire.txt", "zone Interop\n  channel Staging\n  shared IOP 1\n")
    write_file("in/sheriff.txt", sheriff)
    expect run_command(once).exit_code == 0

    write_file("in/fire.txt", "zone Interop\n  channel Staging\n  shared IOP 1\n  channel Rehab\n")
    write_file("in/sheriff.txt", "{sheriff}  channel K9\n")
    write_file("in/ems.txt", "zone Main\n  channel Medical\n")
    edited = run_only("fire")
    expect edited.exit_code == 0 and edited.stdout == ""
    expect edited.stderr.contains(`"channel":"Rehab","from":"none","to":"Interop/3"`)
    fire_rebuilt: List<Text?> = ["1 Staging, 2 IOP 1, 3 Rehab", "1 Car to Car, 2 IOP 1", none]
    expect ["fire", "sheriff", "ems"].map(knob) == fire_rebuilt
    report = read_file("out/report.txt")
    expect report == """
      Templates: 1 fitted, 0 unfittable

      Fitted:
        fire

      Not rebuilt this time:
        ems
        sheriff

      Shared talkgroups:
        Interop  2  IOP 1  fire, sheriff

      """

    write_file("in/sheriff.txt", "{sheriff}  chanel K9\n")
    unaffected = run_only("fire")
    expect unaffected.exit_code == 0 and read_file("out/report.txt") == report
    expect unaffected.stderr.contains(`"msg":"rebuilt","layouts":2,"changed":0,"unfittable":0}`)
    expect not unaffected.stderr.contains("sheriff")

    mistaken = run_only("sheriff")
    expect mistaken.exit_code == 1 and mistaken.stderr.contains(`template","agency":"sheriff"`)
    expect report_has("Templates: 0 fitted, 1 unfittable\n\nUnfittable:\n  sheriff (previous")
    expect report_has("and then a name\n\nNot rebuilt this time:\n  ems\n  fire\n\nShared")
    expect ["fire", "sheriff", "ems"].map(knob) == fire_rebuilt

    newcomer = run_only("ems")
    expect newcomer.exit_code == 0
      and newcomer.stderr.contains("ems")
      and knob("ems") == "1 Medical"

    last_report = read_file("out/report.txt")
    unknown = run_only("parks")
    expect unknown.exit_code == 2 and unknown.stderr.contains("parks")
    watching = run_command("--only fire in out")
    expect watching.exit_code == 2 and watching.stderr.contains("--once")
    expect read_file("out/report.txt") == last_report

    write_file("in/sheriff.txt", "{sheriff}  channel K9\n")
    everyone = run_command(once)
    expect everyone.exit_code == 0 and everyone.stderr.contains("K9")
    expect knob("sheriff") == "1 Car to Car, 2 IOP 1, 3 K9" and not report_has("Not rebuilt")
  })
}

test "an agency that's rebuilt alone can't move a talkgroup that another carries" with scenarios {
  with_county(() => {
    _ = run_command(once)
    (short, reason) = each(
      ("Aid: *IOP1", `but shared in zone "Interop" for sheriff`),
      ("Interop: *IOP1@9", "but at 2 in the layout left in place for sheriff"),
      ("Interop: *IOP1 Mayday@2", `"IOP1" is at 2 in the layout left in place for sheriff`),
    )

    save_template("fire", short)
    save_template("sheriff", short)
    expect run_only("fire").exit_code == 1 and rows("fire") == first_fire and report_has(reason)
    expect run_command(once).exit_code == 0
  })
}

test "the table names only the agency that's rebuilt as fixing a talkgroup" with scenarios {
  with_county(() => {
    for agency in ["fire", "sheriff"] { save_template(agency, "Interop: *IOP1@9") }
    expect run_command(once).exit_code == 0 and report_has("(fixed by fire, sheriff)\n")
    expect run_only("fire").exit_code == 0 and report_has("fire, sheriff (fixed by fire)\n")
  })
}

test "another agency's damaged layout stops the rebuild of one too" with scenarios {
  with_county(() => {
    _ = run_command(once)
    write_file("out/layouts/sheriff.csv", "oops")
    expect run_only("fire").exit_code == 3 and report_has("the layout of sheriff is damaged")
  })
}
