// Helpers that let a test write its lists in a line or two.
import ./languages { Language }
import ./links { Direction }
import ./lists { TermList }
import ./subjects { Subjects }
import ./tsv
import ./verdicts { Verdict, VerdictFile }

pub fn fi_to_pt() -> Direction { Direction { from: Language("fi"), to: Language("pt") } }

pub fn read_list(file: Str, bytes: [u8], known: Subjects = Subjects.new()) -> TermList {
  lists.read(tsv.read(file, bytes), known)
}

// Reads a file v, for a glossary from Finnish to Portuguese.
pub fn read_verdicts(bytes: [u8], known: Subjects = Subjects.new()) -> VerdictFile {
  verdicts.read(tsv.read("v", bytes), fi_to_pt(), known)
}

pub fn read_subjects(bytes: [u8]) -> Subjects { subjects.read(tsv.read("s", bytes)) }

// Each text is a list such as "fi=en, pankki=bank", where = is a tab and a comma ends a line. Its
// file is named after its languages, as fi-en.
pub fn lists_of(texts: [Str]) -> List<TermList> {
  texts.map(text => {
    read_list(text[..5].replace("=", "-"), text.replace("=", "\t").replace(", ", "\n")) catch _ {
      panic("a sample has a header")
    }
  })
}

// Two lists for `lists_of`, in which "bank" has two meanings and no labels.
pub const banks_in_finnish = "fi=en, pankki=bank, ranta=bank"
pub const banks_in_portuguese = "en=pt, bank=banco, bank=margem"

// Reads lines such as "pankki=banco=no=finance", which are written in the same way, from a file v.
pub fn verdicts_of(lines: Str) -> List<Verdict> {
  text = "fi=pt=verdict=subject, {lines}".replace("=", "\t").replace(", ", "\n")
  file = read_verdicts(text) catch _ { panic("it has a header") }
  file.verdicts
}

pub fn each_ditto_mark() -> Text {
  mark: Text = each("\"", "”", "“", "„", "«", "»", "\u{3003}")
  each("{mark}", "-{mark}-", "\u{a0}{mark} ")
}

// Signs that mean no subject, and a subject that's in quotation marks.
pub fn each_other_sign() -> Text { each("-", "?", "…", "''", "«»", "„tax“", "12\"") }

// Returns two term cells and a subject cell, in which this stands where one subject could.
pub fn each_with_subject(name: Str) -> Text {
  note: Text =
    each("{name}", "law, {name}", "{name}; law", "law/{name}|tax", "law [{name}]", "({name}) law")
  each(
    "vero\ttaxa\t{note}",
    "vero [{note}]\ttaxa\t",
    "vero\t[{note}] taxa\tlaw",
    "vero\ttaxa [law]; imposto [m] [{note}]\t",
    "vero\tTX (taxa [{note}])\t",
  )
}
