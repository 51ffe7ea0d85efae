// Names for languages, so that one colleague's "English" meets another's "EN".
import unicode

// A code in lower case, such as "fi".
pub type Language = distinct Text

// The official languages of the EU. Each line has the code, and then other names.
const eu_languages: List<Text> = [
  "bg bul bulgarian български",
  "cs ces cze czech čeština",
  "da dan danish dansk",
  "de deu ger german deutsch",
  "el ell gre greek ελληνικά",
  "en eng english",
  "es spa spanish español",
  "et est estonian eesti",
  "fi fin finnish suomi",
  "fr fra fre french français",
  "ga gle irish gaeilge",
  "hr hrv croatian hrvatski",
  "hu hun hungarian magyar",
  "it ita italian italiano",
  "lt lit lithuanian lietuvių",
  "lv lav latvian latviešu",
  "mt mlt maltese malti",
  "nl nld dut dutch nederlands",
  "pl pol polish polski",
  "pt por portuguese português",
  "ro ron rum romanian română",
  "sk slk slo slovak slovenčina",
  "sl slv slovene slovenian slovenščina",
  "sv swe swedish svenska",
]

// The rest of ISO 639-1, so that a route through "ru" isn't confirmed by one through "rus".
const other_languages: List<Text> = [
  "aa aar", "ab abk", "ae ave", "af afr", "ak aka", "am amh", "an arg", "ar ara", "as asm",
  "av ava", "ay aym", "az aze", "ba bak", "be bel", "bi bis", "bm bam", "bn ben", "bo bod tib",
  "br bre", "bs bos", "ca cat", "ce che", "ch cha", "co cos", "cr cre", "cu chu", "cv chv",
  "cy cym wel", "dv div", "dz dzo", "ee ewe", "eo epo", "eu baq eus", "fa fas per", "ff ful",
  "fj fij", "fo fao", "fy fry", "gd gla", "gl glg", "gn grn", "gu guj", "gv glv", "ha hau",
  "he heb", "hi hin", "ho hmo", "ht hat", "hy arm hye", "hz her", "ia ina", "id ind", "ie ile",
  "ig ibo", "ii iii", "ik ipk", "io ido", "is ice isl", "iu iku", "ja jpn", "jv jav", "ka geo kat",
  "kg kon", "ki kik", "kj kua", "kk kaz", "kl kal", "km khm", "kn kan", "ko kor", "kr kau",
  "ks kas", "ku kur", "kv kom", "kw cor", "ky kir", "la lat", "lb ltz", "lg lug", "li lim",
  "ln lin", "lo lao", "lu lub", "mg mlg", "mh mah", "mi mao mri", "mk mac mkd", "ml mal", "mn mon",
  "mr mar", "ms may msa", "my bur mya", "na nau", "nd nde", "ne nep", "ng ndo", "nn nno",
  "no nor nb nob", "nr nbl", "nv nav", "ny nya", "oc oci", "oj oji", "om orm", "or ori", "os oss",
  "pa pan", "pi pli", "ps pus", "qu que", "rm roh", "rn run", "ru rus", "rw kin", "sa san",
  "sc srd", "sd snd", "se sme", "sg sag", "si sin", "sm smo", "sn sna", "so som", "sq alb sqi",
  "sr srp", "ss ssw", "st sot", "su sun", "sw swa", "ta tam", "te tel", "tg tgk", "th tha",
  "ti tir", "tk tuk", "tl tgl", "tn tsn", "to ton", "tr tur", "ts tso", "tt tat", "tw twi",
  "ty tah", "ug uig", "uk ukr", "ur urd", "uz uzb", "ve ven", "vi vie", "vo vol", "wa wln",
  "wo wol", "xh xho", "yi yid", "yo yor", "za zha", "zh chi zho", "zu zul",
]

const known: List<Text> = eu_languages + other_languages

// Reads a known name, or any code of two or three letters. A region is dropped, as en-GB and en-US
// would otherwise pass for two independent routes.
pub fn parse(written: Str) -> Language? {
  key = unicode.name_key(written)
  name = unicode.trim(unicode.split_where(key, c => c is '-' | '_' | '(')[0])
  for names in known {
    if names.words().any(word => unicode.equals_no_case(word, name)) { return Language(names[..2]) }
  }

  if 2 <= name.size <= 3 and name.bytes.all(c => c.is_letter()) { Language(name) } else { none }
}

fn code(written: Str) -> Text? { "{try parse(written)}" }

test code {
  "FI"                 => "fi"
  " Finnish "          => "fi"
  "Português (Brasil)" => "pt"
  "Ελληνικά"           => "el"
  "en-GB"              => "en"
  "fra"                => "fr"
  "uk"                 => "uk"
  "UKR"                => "uk"
  "nb"                 => "no"
  "smn"                => "smn"
  "pankki"             => none
  ""                   => none
}

// ISO 639-1 has 183 languages, and "nb" is counted with "no".
test "every language that has a two-letter code is reached from a three-letter one" {
  letters = "abcdefghijklmnopqrstuvwxyz".char_list()
  var reached = Set<Text>()
  for a in letters {
    for b in letters {
      for c in letters {
        reached.add(code("{a}{b}{c}") else panic("three letters are a code"))
      }
    }
  }

  expect reached.count(short => short.size == 2 and code(short) == short) == 182
}
