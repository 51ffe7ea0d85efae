// Helpers that let a test write its lists in a line or two.
import ./languages { Language }
import ./links { Direction }
import ./lists { TermList }

pub fn fi_to_pt() -> Direction { Direction { from: Language("fi"), to: Language("pt") } }

// Each text is a list such as "fi=en, pankki=bank", where = is a tab and a comma ends a line. Its
// file is named after its languages, as fi-en.
pub fn lists_of(texts: [Str]) -> List<TermList> {
  texts.map(text => {
    lists.read(text[..5].replace("=", "-"), text.replace("=", "\t").replace(", ", "\n")) catch _ {
      panic("a sample has a header")
    }
  })
}
