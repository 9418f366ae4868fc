// sweep FOLDER ENTRY...
//
// Prints the batches of Python code in a folder that no entry point can reach.
import cli
import glob
import io
import system
import ./answers
import ./doubts
import ./entries
import ./folder
import ./links { Web }
import ./report
import ./sweep

// Finds the Python code in FOLDER that no entry point can reach.
//
// An ENTRY is a file below FOLDER (app.py) or a module (shop.cli), and may end with a name that's
// used from outside (shop.cli:main). Paths and names may be patterns ('tests/*.py:test_*').
//
// Each line of the answers is PLACE finds TARGET..., or PLACE finds nothing. Both are written like
// an ENTRY.
data Options {
  folder: cli.File,
  entry_points: EntryPoints,
  exclude: List<Text>,  // act as if what matches this .gitignore pattern weren't there
  leave: List<Text>,    // read what matches this .gitignore pattern, but ask for no change to it
  answers: cli.File?,   // read what computed lookups and imports really find
  doubts: Bool,         // list the lookups to answer, in place of the report
}

type EntryPoints = List<Text> where it.size > 0

Options is cli.Cli {
  folder as "FOLDER",
  entry_points as "ENTRY",
  exclude as "--exclude PATTERN",
  leave as "--leave PATTERN",
  answers as "--answers FILE",
  doubts as "--doubts"
}

fn parse_patterns(patterns: [Text]) -> glob.Gitignore { glob.parse_gitignore(patterns.join("\n")) }

fn run(options: Options) -> Text {
  project = folder.load(options.folder.path(), parse_patterns(options.exclude))

  // A shell completes a file's name with the folder in front.
  prefix = "{options.folder.text().trim_suffix("/")}/"
  entry_points = options.entry_points.flat_map(entry => entries.readings(project, entry, prefix))
  var web = Web(project)
  if options.answers is some(file) {
    given = answers.parse(project, web.lookups, answers.load(file.path()), prefix)
    answers.take_in(project, edit web, given)
  }

  if options.doubts {
    report.render_questions(project, doubts.list(project, web, entry_points))
  } else {
    left = folder.files_matching(project, parse_patterns(options.leave))
    report.render(project, sweep.sweep(project, web, entry_points, left))
  }
}

fn report_error(exit_code: u8, message: Str) -> u8 {
  io.report(exit_code, "sweep: {system.unquoted_line(message)}")
}

fn main() -> u8 {
  options = cli.read<Options>("sweep") catch e { return cli.report(e) }
  text = run(options) catch failure {
    return report_error(2, match failure {
      io.Error(e) => "{e.unquoted()}"
      sweep.Unread(e) =>
        "{e.path} may run, but can't be read: {e.problem}. Mend it, or --exclude it"
      entries.BadEntry(e) => "the entry point {e.message()}"
      answers.BadAnswer(e) => "{e.path}:{e.line}: {e.problem.message()}"
    })
  }

  io.write_stdout(text) catch e {
    return report_error(3, "the output is incomplete: {e.text()}")
  }

  0
}
