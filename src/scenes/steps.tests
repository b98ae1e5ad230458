// The steps that the tests in this folder share. They run the real main on a simulated machine.
import sim
import server/scenarios { CommandResult, read_file, run_command, write_file }
import ../main { with_empty_folders }
import ../samples { template_text }

pub const once = "--once in out"

pub fn with_county(scene: fn()) {
  with_empty_folders(() => {
    save_template("fire", "Interop: Staging *IOP1 *IOP2")
    save_template("sheriff", "Interop: *IOP2 *IOP1 Car Patrol: Dispatch")
    scene()
  })
}

// Fire's rows after that county's first rebuild.
pub const first_fire = "Interop,1,Staging,no Interop,2,IOP1,yes Interop,3,IOP2,yes"

pub fn save_template(agency: Str, short: Str) {
  write_file("in/{agency}.txt", template_text(short))
}

// Lists IOP 1 to IOP `count`. If there's a `first` position, they're fixed in a row from there.
pub fn iop_zone(zone: Str, count: Int, first: Int? = none) -> Text {
  lines = List.filled_by(count, offset => {
    start = if first is some(position) { "at {position + offset} " } else { "" }
    "  {start}shared IOP {offset + 1}\n"
  })

  "zone {zone}\n{lines.join("")}"
}

pub fn save_layout(agency: Str, lines: [Str]) {
  write_file("out/layouts/{agency}.csv", "zone,position,channel,shared\n{lines.join("\n")}\n")
}

pub fn run_only(agency: Str) -> CommandResult { run_command("--once --only {agency} in out") }

// Runs the program once for each of its file operations, and pauses it there while `meanwhile`
// acts. Each function but `run` gets that operation's number. `check` also gets what `run` and
// `meanwhile` returned, with none for the last run, which ends before it's paused.
pub fn at_each_file_operation<A, B>(
  prepare: fn(Int),
  run: concurrent fn() -> A,
  meanwhile: concurrent fn(Int) -> B,
  check: fn(Int, A, B?),
) {
  for step in 1..1000 {
    prepare(step)
    (result, interference) = sim.pause_at_file_operation(step, 1m, run, _ => meanwhile(step))
    check(step, result, interference)
    if interference is none {
      expect step > 20  // So the pauses did fall within a rebuild.
      return
    }
  }

  panic("the pauses never reached the end of a run")
}

pub fn report_has(text: Str) -> Bool { read_file("out/report.txt")?.contains(text) == true }

// Returns the positions and names in a layout that has one zone.
pub fn knob(agency: Str) -> Text? {
  text = try read_file("out/layouts/{agency}.csv")
  text.lines()[1..].map(line => line.split(',').list()[1..3].join(" ")).join(", ")
}
