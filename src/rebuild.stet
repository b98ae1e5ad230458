// One rebuild: reads the templates and the previous layouts, and writes the layouts and the report.
import logging
import runtime
import tasks
import ./moves { Move }
import ./output_folder { OutputFolder }
import ./planner
import ./report
import ./report_file
import ./template_folder { NoSuchTemplate }

pub data Folders { templates: Path, output: Path }

pub table Outcome  | exit_code: u8 | is_worth_retrying: Bool {
  all_fitted       | 0             | false
  some_unfittable  | 1             | false
  some_unavailable | 1             | true
  no_such_template | 2             | false
  failed           | 3             | true
}

// Logs and reports a failure as well as returning it. If `only` names an agency, every other's
// layout is left in place.
pub fn run(folders: Folders, only: Text? = none) -> Outcome {
  // Opening the output would write to it.
  if only is some(agency) and template_folder.lacks(folders.templates, agency) {
    return :no_such_template
  }

  output = OutputFolder.open(folders.output) catch e { return tell_failure(folders.output, "{e}") }
  update_in_isolation(folders.templates, only, output) catch e {
    // It may have been removed during the wait for the lock.
    if e is NoSuchTemplate(_) { :no_such_template } else { tell_failure(folders.output, "{e}") }
  }
}

fn tell_failure(output: Path, reason: LogLine) -> Outcome {
  // Otherwise the report would go on saying that all is well.
  report_file.save_failure(
    output,
    "The last rebuild failed, so the layouts may be out of date:\n  {reason}\n",
  ) catch unsaved {
    logging.error("the report can't be saved", [("reason", "{unsaved}")])
  }

  logging.error("rebuild failed", [("reason", reason)])
  :failed
}

data InternalError { details: tasks.StopDetails? }

InternalError is Shown {
  fn text(self) -> LogLine {
    at = @details else return "internal error"
    "internal error: {at.kind} at {at.file}:{at.line}"
  }
}

// A panic fails just this rebuild, so that the watcher is still there for the edit that avoids it.
fn update_in_isolation(templates: Path, only: Text?, output: OutputFolder) -> Outcome {
  tasks.isolated(() => update(templates, only, output)) catch tasks.StopReport(_) {
    fail InternalError { details: runtime.last_stop() }
  }
}

// The templates are read under the output's lock, so an older reading can't replace a newer one.
fn update(templates: Path, only: Text?, output: OutputFolder) -> Outcome {
  // What's published is the plan for the templates and layouts that were just read.
  claim before OutputFolder.publish(_, was, next, _, _) {
    last OutputFolder.load(_) returned loaded
      and last template_folder.load(_, _) returned found
      and last planner.plan(given, before_plan) returned made
      and identical((given, before_plan), (found.templates, loaded.county))
      and identical((was, next), (loaded, made.county))
  }

  claim if succeeds { OutputFolder.publish returned _ }

  // Rule 9: every other agency keeps the layout that it had, or still has none.
  claim before OutputFolder.publish(_, was, next, _, _) {
    every agency: Text {
      if only is some(chosen) and agency != chosen {
        next.layouts.get(agency) == was.county.layouts.get(agency)
      }
    }
  }

  // Rule 3: the report that's saved is written from all the templates that weren't used.
  claim if succeeds {
    last template_folder.load(_, _) returned found
      and last planner.plan(_, _) returned made
      and last report.write(_, _, listed) returned text
      and report_file.save(_, text) returned _
      and every agency: Text {
        listed.has(agency) == (found.problems.has(agency) or made.refusals.has(agency))
      }
  }

  previous = output.load()
  contents = template_folder.load(templates, only)
  plan = planner.plan(contents.templates, previous.county)
  changed = output.publish(previous, plan.county, plan.used, agency => {
    logging.info("layout written", [("agency", "{agency}")])
    if previous.county.layouts.get(agency) is some(before) {
      for move in moves.between(before, plan.county.layouts[agency]) { log_move(agency, move) }
    }
  })

  reasons = report.unfittable(contents, plan)
  for agency, reason in reasons {
    logging.warn("unfittable template", [("agency", "{agency}"), ("reason", "{reason}")])
  }

  report_file.save(output, report.write(contents, plan, reasons))
  logging.log(:info, "rebuilt", numbers: [
    ("layouts", plan.county.layouts.size),
    ("changed", changed.size),
    ("unfittable", reasons.size),
  ])

  if contents.problems.any((_, problem) => problem.may_pass()) { return :some_unavailable }
  if reasons.is_empty() { :all_fitted } else { :some_unfittable }
}

// A shared talkgroup's move is a warning, since radios disagree until they've all been
// reprogrammed.
fn log_move(agency: Str, move: Move) {
  is_urgent = move.channel.is_shared and move.from is not none and move.to is not none
  logging.log(if is_urgent { :warn } else { :info }, "position changed", [
    ("agency", "{agency}"),
    ("channel", "{move.channel.name}"),
    ("from", "{moves.describe(move.from)}"),
    ("to", "{moves.describe(move.to)}"),
  ])
}
