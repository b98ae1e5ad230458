// zone-keeper TEMPLATES OUTPUT
import cli
import error
import io
import logging
import ./rebuild { Folders }

// Rebuilds agencies' radio layouts, so that each shared talkgroup has one knob position on all of
// their radios.
data Options {
  templates: cli.File,  // the folder of templates, each named AGENCY.txt
  output: cli.File,     // the folder for layouts/ and report.txt
}

Options is cli.Cli { templates as "TEMPLATES", output as "OUTPUT" }

const program = "zone-keeper"

fn check_folders(folders: Folders) {
  _ = io.Folder.open_to_read(folders.templates)

  // Otherwise the report could be read as a template, and each rebuild would set off the next.
  if io.is_within(folders.output, folders.templates)
      or io.is_within(folders.templates, folders.output) {
    fail error.other(
      "TEMPLATES and OUTPUT have to be separate folders, with neither inside the other"
    )
  }
}

fn main() -> u8 {
  options = cli.read<Options>(program) catch e { return cli.report(e) }
  folders = Folders { templates: options.templates.path(), output: options.output.path() }
  check_folders(folders) catch e { return io.report(2, "{program}: {e}") }

  with Log = logging.JsonLogger.new() {
    match rebuild.run(folders) {
      :all_fitted => 0
      :some_unfittable => 1
      :failed => 3
    }
  }
}
