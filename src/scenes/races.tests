// What another rebuild, or a person, does while a rebuild is under way.
import file_changes
import file_details
import io
import tasks
import server/scenarios {
  check_concurrent, main_host, read_file, remove_file, run_command, start_command, write_file,
}
import ../fixtures { rows }
import ../samples { template_text }
import ./steps {
  at_each_file_operation, first_fire, once, report_has, run_only, save_layout, save_template,
  with_county,
}

const restored = "zone,position,channel,shared\nParks,7,Ranger,no\n"

fn watch_for(time: Duration) {
  keeper = start_command("in out")
  _ = tasks.sleep(time)
  keeper.signal(:kill)
  _ = keeper.wait_for_exit(1s)
}

test "two rebuilds at once act as if one ran after the other" with scenarios {
  with_county(() => {
    write_file("other/ems.txt", template_text("Interop: *IOP2 *IOP1"))
    check_concurrent(once, "--once other out")
  })
}

test "rebuilds of one agency each, at once, act as if one ran after the other" with scenarios {
  with_county(() => {
    check_concurrent("--once --only fire in out", each("--once --only sheriff in out", once))
  })
}

test "a template that's saved while it's being read isn't used, and keeps its layout"
    with scenarios {
  with_county(() => {
    var outcomes = List<Text>()
    at_each_file_operation(
      prepare: _ => {
        save_template("fire", "Interop: Staging *IOP1 *IOP2")
        _ = run_command(once)
        save_template("fire", "Interop: Staging *IOP1")
      },
      run: () => run_command(once),
      meanwhile: _ => save_template("fire", "Interop: Staging *IOP1 *IOP2 Rehab"),
      check: (_, _, _) => {
        is_reported =
          report_has("fire (previous layout left in place): the template is still being")
        outcomes.push("{rows("fire") else ""}{if is_reported { ", reported" } else { "" }}")
      },
    )

    // The save comes before the reading, then during it, and then after it.
    outcomes.dedup()
    expect outcomes == [
      "{first_fire} Interop,4,Rehab,no",
      "{first_fire}, reported",
      "Interop,1,Staging,no Interop,2,IOP1,yes",
    ]
  })
}

test "a save is picked up, whatever the watcher is doing just then" with scenarios {
  with_county(() => {
    at_each_file_operation(
      prepare: step => save_template("fire", "Interop: Was{step}"),
      run: () => watch_for(1s),
      meanwhile: step => save_template("fire", "Interop: Now{step}"),
      check: (step, _, save) => {
        expect rows("fire") == "Interop,1,{if save is none { "Was" } else { "Now" }}{step},no"
      },
    )
  })
}

test "whenever its template is removed, one agency's rebuild doesn't pass without it"
    with scenarios {
  with_county(() => {
    var codes = List<Int>()
    at_each_file_operation(
      prepare: step => {
        save_template("fire", "Interop: Now{step}")
        write_file("out/report.txt", "from before")
      },
      run: () => run_only("fire"),
      meanwhile: _ => remove_file("in/fire.txt"),
      check: (step, result, _) => {
        expect (result.exit_code == 0) == (rows("fire") == "Interop,1,Now{step},no")
        expect (result.exit_code == 2) == report_has("from before")
        codes.push(result.exit_code)
      },
    )

    // It goes before the folder is listed, then before it's been read, and then afterward.
    codes.dedup()
    expect codes == [2, 1, 0]
  })
}

test "a layout's new owner and mode last, whenever in a rebuild they're set" with scenarios {
  with_county(() => {
    _ = run_command(once)
    path: Path = "out/layouts/{each("fire", "sheriff")}.csv"
    at_each_file_operation(
      prepare: step => save_template("fire", "Interop: *IOP1 Now{step}"),
      run: () => run_command(once),
      meanwhile: step => {
        mode = if step % 2 == 0 { 0o640 } else { 0o664 }
        file_details.chown(path, step, step)
        file_details.chmod(path, mode)
        mode
      },
      check: (step, result, new_mode) => {
        expect result.exit_code == 0
        mode = new_mode else return
        found = file_details.metadata(path, follow: false) else panic("the layout is gone")
        expect (found.user, found.group, found.mode) == (step, step, mode)
      },
    )
  })
}

test "a layout that's restored during a rebuild is there afterward, with no template"
    with scenarios {
  with_county(() => {
    _ = run_command(once)
    at_each_file_operation(
      prepare: step => save_template("fire", "Interop: *IOP1 Now{step}"),
      run: () => run_command(once),
      meanwhile: _ => write_file("out/layouts/parks.csv", restored),
      check: (_, result, restore) => {
        if restore is none { return }
        expect result.exit_code == 0 and read_file("out/layouts/parks.csv") == restored
        expect run_command(once).exit_code == 0
        expect report_has("Layouts with no template, left in place:\n  parks\n")
        remove_file("out/layouts/parks.csv")
      },
    )
  })
}

// Fire's layout is rewritten, and ems gets its first. The sheriff's comes out the same, roads has
// only a layout, and parks has nothing.
test "whichever layout is saved, and whenever, it's kept, with .old if the rebuild made its own"
    with scenarios {
  set_time_limit(120s)
  with_county(() => {
    can_swap = each(true, false)
    main_host().edit_disk(disk => { disk.supports_swaps = can_swap })
    agency = each("fire", "ems", "sheriff", "roads", "parks")
    is_in_place = each(false, true)
    path: Path = "out/layouts/{agency}.csv"
    var outcomes = List<Text>()
    at_each_file_operation(
      prepare: _ => {
        io.remove_tree("out")
        save_layout("fire", ["Interop,2,IOP1,yes"])
        save_layout("roads", ["Roads,1,Plow,no"])
        save_layout("sheriff", ["Interop,2,IOP1,yes"])
        save_template("sheriff", "Interop: *IOP1")
        save_template("ems", "Interop: *IOP1")
      },
      run: () => run_command(once),
      meanwhile: _ => {
        if not io.exists("out/layouts") { return false }
        if is_in_place { file_changes.create(path).add(restored) } else { io.save(path, restored) }
        true
      },
      check: (_, result, is_saved) => {
        if is_saved != true { return }
        expect result.exit_code == 0 and io.list_names("out") == ["layouts", "report.txt"]
        kept_as =
          io.list_names("out/layouts").filter(name => read_file("out/layouts/{name}") == restored)

        outcomes.push(kept_as.join(" "))
        expect result.stderr.contains(".csv.old") == (kept_as == ["{agency}.csv.old"])
      },
    )

    // It's saved before the rebuild reads that layout, then before the swap, and then after it. A
    // disk that can't swap has no safe way to put it over the copy of a layout.
    expected: List<Text> = match agency {
      "fire" | "ems" | "sheriff" => ["", "{agency}.csv.old", "{agency}.csv"]
      "roads" if not can_swap => ["roads.csv", "roads.csv.old", "roads.csv"]
      else => ["{agency}.csv"]
    }

    outcomes.dedup()
    expect outcomes == expected
  })
}
