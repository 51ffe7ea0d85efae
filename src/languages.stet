// Names for languages, so that one colleague's "English" meets another's "EN".
import unicode

// A code in lower case, such as "fi".
pub type Language = distinct Text

// The official languages of the EU. Each line has the code, and then other names.
const known: List<Text> = [
  "bg bul bulgarian български",
  "cs ces cze czech čeština",
  "da dan danish dansk",
  "de deu ger german deutsch",
  "el ell gre greek ελληνικά",
  "en eng english",
  "es spa spanish español",
  "et est estonian eesti",
  "fi fin finnish suomi",
  "fr fra fre french français",
  "ga gle irish gaeilge",
  "hr hrv croatian hrvatski",
  "hu hun hungarian magyar",
  "it ita italian italiano",
  "lt lit lithuanian lietuvių",
  "lv lav latvian latviešu",
  "mt mlt maltese malti",
  "nl nld dut dutch nederlands",
  "pl pol polish polski",
  "pt por portuguese português",
  "ro ron rum romanian română",
  "sk slk slo slovak slovenčina",
  "sl slv slovene slovenian slovenščina",
  "sv swe swedish svenska",
]

// Reads a known name, or any code of two or three letters. A region is dropped, as en-GB and en-US
// would otherwise pass for two independent routes.
pub fn parse(written: Str) -> Language? {
  key = unicode.name_key(written)
  name = unicode.trim(unicode.split_where(key, c => c is '-' | '_' | '(')[0])
  for names in known {
    if names.words().any(word => unicode.equals_no_case(word, name)) { return Language(names[..2]) }
  }

  if 2 <= name.size <= 3 and name.bytes.all(c => c.is_letter()) { Language(name) } else { none }
}

fn code(written: Str) -> Text? { "{try parse(written)}" }

test code {
  "FI"                 => "fi"
  " Finnish "          => "fi"
  "Português (Brasil)" => "pt"
  "Ελληνικά"           => "el"
  "en-GB"              => "en"
  "fra"                => "fr"
  "uk"                 => "uk"
  "pankki"             => none
  ""                   => none
}

// ISO 639-1 has 183 languages, and "nb" is counted with "no".
test "every language that has a two-letter code is reached from a three-letter one" {
  letters = "abcdefghijklmnopqrstuvwxyz".char_list()
  var reached = Set<Text>()
  for a in letters {
    for b in letters {
      for c in letters {
        reached.add(code("{a}{b}{c}") else panic("three letters are a code"))
      }
    }
  }

  expect reached.count(short => short.size == 2 and code(short) == short) == 182
}
