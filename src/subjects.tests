fn labels_of(note: Str) -> Labels {
  rows = tsv.read("# Subjects\nFinance\tfin.\trahoitus\n\nlaw\tdroit; JUR\nlaw\toikeus")
  Subjects.of(rows).labels(names_in(note))
}

test labels_of {
  "Tax, law."              => ["law", "tax"]
  "[droit]"                => ["law"]
  "FIN; rahoitus / oikeus" => ["finance", "law"]
  "-"                      => []
}

test "a name can't stand for two subjects" {
  expect Subjects.of(tsv.read("finance\tfin\nFinland\tFIN")) fails NameInTwoSubjects {
    line: 2,
    name: "FIN",
  }
}
