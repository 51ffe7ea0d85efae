import ./samples { read_subjects }

fn labels_of(note: Str) -> Labels {
  known = read_subjects("# Subjects\nFinance\tfin.\trahoitus\n\nlaw\tdroit\tJUR\nlaw\toikeus")
  known.labels(names_in(note))
}

test labels_of {
  "Tax, law."              => ["law", "tax"]
  "[droit]"                => ["law"]
  "FIN; rahoitus / oikeus" => ["finance", "law"]
  "-"                      => []
}

test "a name can't stand for two subjects" {
  expect read_subjects("finance\tfin\nFinland\tFIN") fails Refusal {
    line: 2,
    problem: :name_in_two_subjects("FIN"),
  }
}

// What a cell of a subjects file may hold, and the subjects that it would be in a list.
table Cell     | text: Str        | subjects: Str {
  law          | "law"            | "law"
  law_again    | "[Law]; law."    | "law"
  criminal_law | "criminal law"   | "criminal law"
  oikeus       | "oikeus,"        | "oikeus"
  air          | "(air)"          | "air"
  sign         | "-"              | ""
  round        | "law (civil)"    | "law,civil"
  square       | "[air] law"      | "air,law"
  comma        | "transport, air" | "transport,air"
  semicolon    | "sea; air"       | "sea,air"
  slash        | "farms/fish"     | "farms,fish"
  bar          | "law | tax"      | "law,tax"
  line_break   | "law\nfish"      | "law,fish"
}

type Line = List<Cell> where 1 <= it.size <= 3
type Lines = List<Line> where it.size <= 4

fn sheet_of(lines: Lines) -> Sheet {
  rows = List.filled_by(lines.size, at => Row {
    line: at + 1,
    cells: lines[at].map(cell => copy cell.text),
  })

  Sheet { file: "s", rows, run_ons: [] }
}

// A name is that of a subject if it's a whole cell on a line that starts with the subject.
fn is_name_of(name: Str, label: Str, lines: Lines) -> Bool {
  lines.any(line => {
    line.first_where(cell => cell != :sign)?.subjects == label
      and line.any(cell => cell.subjects == name)
  })
}

test "a file that's accepted only joins the names that it gives one subject" (lines: Lines) {
  known = read(sheet_of(lines)) catch _ { Subjects.new() }
  for cell in Cell.all {
    for name in cell.subjects.split(',') {
      expect known.label(name) == name or is_name_of(name, known.label(name), lines)
    }
  }
}

test "a file is refused at its first cell with several subjects, if it has one" (lines: Lines) {
  first = lines.find_where(line => line.any(cell => cell.subjects.has(',')))
  var cited: Int? = none
  _ = read(sheet_of(lines)) catch e {
    if e.problem is :several_subjects(_) { cited = e.line }
    Subjects.new()
  }

  expect cited == first.map(at => at + 1)
}
