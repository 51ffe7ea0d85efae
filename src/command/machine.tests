// Helpers for the tests in this folder, which run the real main on a simulated machine.
import server/scenarios { CommandResult }
import ../main

pub const header = "fi\tpt\tstatus\tsubject\tconcept\tevidence\n"

// What the lists of `with_tax_lists` give.
pub const tax_row = "vero\timposto\ttentative\tfinance\t1\ta:2 + b:2 via en: tax\n"
pub const tax_summary = "glossary-bridge: 1 pair: 0 direct, 0 confirmed, 1 tentative\n"

pub fn in_empty_folder(scene: fn()) { scenarios.run(main.main, autostart: false, scene) }

// Runs a test's commands on a machine that has the lists a and b.
pub fn with_tax_lists(scene: fn()) {
  scenarios.run(
    main.main,
    autostart: false,
    files: [("a", "fi\ten\tsubject\nvero\ttax\tfinance\n"), ("b", "pt\ten\nimposto\ttax\n")],
    scene,
  )
}

pub fn refusal(message: Str) -> CommandResult {
  CommandResult { exit_code: 2, stderr: "glossary-bridge: {message}\n" }
}

// Returns what standard error has before the summary.
pub fn warnings_in(result: CommandResult) -> List<Text> {
  lines = result.stderr.lines()
  lines[..lines.size - 1].map(line => copy line)
}

// Returns the lines that standard error names as skipped.
pub fn skipped_in(result: CommandResult) -> List<Text> {
  result.stderr.lines().filter(line => line.contains(": skipped, as ")).map(line => {
    copy line.trim_prefix("glossary-bridge: ").cut_text(": skipped").0
  })
}

// The warning for a quoted cell that holds both a tab and a line break.
pub fn run_on(citation: Str, last_line: Int) -> Text {
  "glossary-bridge: {citation}: a quoted cell that has a tab runs on to line {last_line}."
    + " Check that stray quotes haven't run lines together"
}
