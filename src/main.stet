// zone-keeper [--once [--only AGENCY]] TEMPLATES OUTPUT
import cli
import error
import io
import logging
import ./rebuild { Folders }
import ./watcher

// Rebuilds agencies' radio layouts, so that each shared talkgroup has one knob position on all of
// their radios.
data Options {
  templates: cli.File,  // the folder of templates, each named AGENCY.txt
  output: cli.File,     // the folder for layouts/ and report.txt
  once: Bool,           // rebuild once and exit, instead of watching
  only: Text?,          // with --once, rebuild from AGENCY.txt alone, and change no other layout
} where once or only is none, "--only needs --once"

Options is cli.Cli {
  templates as "TEMPLATES", output as "OUTPUT", only as "--only AGENCY"
}

fn check_folders(folders: Folders) {
  _ = io.Folder.open_to_read(folders.templates)

  // Otherwise the report could be read as a template, and each rebuild would set off the next.
  if io.is_within(folders.output, folders.templates)
      or io.is_within(folders.templates, folders.output) {
    fail error.other(
      "TEMPLATES and OUTPUT have to be separate folders, with neither inside the other"
    )
  }
}

fn rebuild_once(folders: Folders, only: Text?) -> u8 {
  outcome = rebuild.run(folders, only)
  if outcome is :no_such_template and only is some(agency) {
    io.print_error(
      "zone-keeper: there's no template for \"{agency}\" (--only takes its exact name, without .txt)"
    )
  }

  outcome.exit_code
}

fn main() -> u8 {
  options = cli.read<Options>("zone-keeper", reject_repeats: true) catch e { return cli.report(e) }
  folders = Folders { templates: options.templates.path(), output: options.output.path() }
  check_folders(folders) catch e { return io.report(2, "zone-keeper: {e}") }

  with Log = logging.JsonLogger.new() {
    if options.once { return rebuild_once(folders, options.only) }

    // A signal simply ends the program, which is safe at any point of a rebuild.
    watcher.run(folders)
    0
  }
}
