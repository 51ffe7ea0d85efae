// glossary-bridge --from LANGUAGE --to LANGUAGE LIST...
//
// Reads the lists, and writes the glossary. The other modules have the logic, and use no ports.
import cli
import io
import printf
import system
import ./glossary { Glossary }
import ./languages { Language }
import ./links { Direction }
import ./lists { TermList }
import ./own_output
import ./report
import ./subjects { Subjects }
import ./tsv { Sheet }
import ./verdicts { VerdictFile }
import ./warnings { Warning }

// A colleague's list is never changed. There's one way to replace a file, and it's checked first.
claim never uses files except [files.read, io.save_new, io.save_or_print]

claim before io.save_or_print(target, _) {
  if target is some(path) { is_replaceable(path) returned true }
}

// Joins two-language term lists through a shared language, and writes a glossary.
data Options {
  from: Text,                // the language to look terms up in, such as fi or Finnish
  to: Text,                  // the language to translate them into
  subjects: cli.File?,       // a file in which each line has the names of one subject
  verdicts: List<cli.File>,  // a glossary with yes or no in a verdict column
  meeting: List<Text>,       // put this subject's rows first, though direct rows stay on top
  left_out: Bool,            // list what the glossary leaves out, and why, in its place
  aligned: Bool,             // line the columns up with spaces, for reading or printing
  out: cli.File?,            // write to this file, and not to standard output
  lists: Files,
}

type Files = List<cli.File> where it.size > 0, "needs at least one file"

Options is cli.Cli {
  from as "-f --from LANGUAGE",
  to as "-t --to LANGUAGE",
  out as "-o --out FILE",
  subjects as "-s --subjects FILE",
  verdicts as "--verdicts FILE",
  meeting as "--meeting SUBJECT",
  lists as "LIST"
}

table Exit      | code: u8 {
  complete      | 0
  lines_skipped | 1
  bad_input     | 2
  write_failed  | 3
}

type Failure { exit: Exit, message: Text }

fn bad_input(message: Str) -> Failure { Failure { exit: :bad_input, message } }

fn read_language(written: Str) -> Language {
  languages.parse(written)
    else fail bad_input("\"{written}\" isn't a language. Use a code such as fi")
}

fn read_direction(options: Options) -> Direction {
  direction = Direction { from: read_language(options.from), to: read_language(options.to) }
  if direction.from == direction.to { fail bad_input("--from and --to are the same language") }
  direction
}

// Returns the names of the meeting's subjects. Each --meeting is read as a subject cell is.
fn read_meeting(options: Options) -> List<Text> {
  options.meeting.flat_map(written => {
    names = subjects.names_in(written)
    if names.is_empty() { fail bad_input("--meeting needs the name of a subject") }
    names
  })
}

fn name_of(file: cli.File) -> Text { printf.replace_control_chars(file.text()) }

fn unusable(file: cli.File, reason: Str) -> Failure { bad_input("{name_of(file)}: {reason}") }

fn read_sheet(file: cli.File) -> Sheet {
  bytes = io.read(file.path()) catch e { fail bad_input(e.unquoted()) }
  tsv.read(name_of(file), bytes) catch _ { fail unusable(file, "it isn't UTF-8 or UTF-16 text") }
}

fn read_subjects(file: cli.File) -> Subjects {
  sheet = read_sheet(file)
  warn(warnings.about_run_ons(sheet.file, sheet.run_ons))
  subjects.read(sheet) catch refusal {
    fail bad_input("{name_of(file)}:{refusal.line}: {refusal.problem.message()}")
  }
}

// Names that differ only by a leading "./" are one file. So ".//a" is "a", and not "/a".
fn plain_name(file: cli.File) -> Text {
  var name = file.text()
  while name.strip_prefix("./") is some(rest) { name = rest[rest.skip(0, "/")..] }
  copy name
}

// Returns each file once, by the shortest name that it was given. They're in order of name, so that
// the glossary doesn't depend on the order of the arguments.
fn each_once(named: [cli.File]) -> List<cli.File> {
  var files = named.sorted_by(file => (plain_name(file), file.text().size, file.text()))
  files.dedup_by(file => plain_name(file))
  files
}

fn list_files(options: Options) -> List<cli.File> {
  var files = each_once(options.lists)
  if options.subjects is some(other) { files.retain(file => plain_name(file) != plain_name(other)) }
  for other in options.verdicts { files.retain(file => plain_name(file) != plain_name(other)) }
  files.sorted_by(file => file.text())
}

// Returns none for an earlier glossary or a file of verdicts, which `*.tsv` names with the lists.
fn read_list(file: cli.File, known: Subjects) -> TermList? {
  sheet = read_sheet(file)
  lists.read(sheet, known) catch problem {
    if problem is not :own_output | :has_verdicts { fail unusable(file, problem.message) }
    warn([:passed_over(name_of(file), problem)])
    return none
  }
}

fn read_verdicts(file: cli.File, direction: Direction, known: Subjects) -> VerdictFile {
  sheet = read_sheet(file)
  verdicts.read(sheet, direction, known) catch problem { fail unusable(file, "{problem}") }
}

// A slip such as `--out *.tsv` names a colleague's list, so only our own output is ever replaced.
fn is_replaceable(path: Path) -> Bool {
  stat = io.stat(path) else return true
  stat.kind != :file or stat.size == 0 or own_output.has_just_our_columns(io.read(path))
}

// Returns false if a file has that name, even one that only got it during the save.
fn save_if_free(path: Path, text: Str) -> Bool {
  if io.stat(path) is not none { return false }
  io.save_new(path, text) catch io.Error { reason: :exists, .. } { return false }
  true
}

fn write(out: Path?, text: Str) {
  {
    if out is some(path) and save_if_free(path, text) { return }
    if out is some(path) and not is_replaceable(path) {
      fail bad_input("--out names a file that isn't an earlier glossary, so it's left alone")
    }

    io.save_or_print(out, add => add(text))
  } catch io.Error(e) {
    fail Failure { exit: :write_failed, message: "the output wasn't written: {e.unquoted()}" }
  }
}

fn tell(message: Str) { Log.line("glossary-bridge: {system.unquoted_line(message)}") }

fn warn(found: [Warning]) {
  for warning in found { tell(warning.message()) }
}

fn render(built: Glossary, options: Options) -> Text {
  table = if options.left_out { report.left_out_table(built) } else { report.glossary_table(built) }
  if options.aligned { report.aligned(table) } else { report.tab_separated(table) }
}

fn exit_after(found: [Warning]) -> Exit {
  if found.any(warning => warning is :skipped(_)) { :lines_skipped } else { :complete }
}

fn run(options: Options) -> Exit {
  direction = read_direction(options)
  meeting_names = read_meeting(options)
  known = if options.subjects is some(file) { read_subjects(file) } else { Subjects.new() }
  term_lists = list_files(options).filter_map(file => read_list(file, known))
  verdict_files = each_once(options.verdicts).map(file => read_verdicts(file, direction, known))

  // These come first, since they may explain why the lists don't link the languages.
  about_input = report.input_warnings(term_lists, verdict_files, direction)
  warn(about_input)
  if not term_lists.any(list => links.is_usable(list, term_lists, direction)) {
    fail bad_input("these lists don't link {direction.from} to {direction.to}")
  }

  given = verdict_files.flat_map(file => file.verdicts)
  built = glossary.build(term_lists, direction, given, Set.of(known.labels(meeting_names)))
  about_glossary = report.glossary_warnings(built, meeting_names, known)
  warn(about_glossary)

  write(options.out?.path(), render(built, options))
  tell(report.summary(built, has_verdicts: verdict_files.size > 0))
  exit_after(about_input + about_glossary)
}

pub fn main() -> u8 {
  options = cli.read<Options>("glossary-bridge") catch e { return cli.report(e) }
  exit = run(options) catch failure {
    tell(failure.message)
    failure.exit
  }

  exit.code
}
