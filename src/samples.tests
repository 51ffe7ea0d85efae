// Helpers that let a test write its lists in a line or two.
import ./languages { Language }
import ./links { Direction }
import ./lists { TermList }
import ./subjects { Subjects }
import ./verdicts { Verdict }

pub fn fi_to_pt() -> Direction { Direction { from: Language("fi"), to: Language("pt") } }

// Each text is a list such as "fi=en, pankki=bank", where = is a tab and a comma ends a line. Its
// file is named after its languages, as fi-en.
pub fn lists_of(texts: [Str]) -> List<TermList> {
  texts.map(text => {
    lists.read(text[..5].replace("=", "-"), text.replace("=", "\t").replace(", ", "\n")) catch _ {
      panic("a sample has a header")
    }
  })
}

// Reads lines such as "pankki=banco=no=finance", which are written in the same way, from a file v.
pub fn verdicts_of(lines: Str) -> List<Verdict> {
  text = "fi=pt=verdict=subject, {lines}".replace("=", "\t").replace(", ", "\n")
  file = verdicts.read("v", text, fi_to_pt(), Subjects.new()) catch _ { panic("it has a header") }
  file.verdicts
}
