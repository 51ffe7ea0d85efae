import ./samples { fi_to_pt, lists_of }

fn gathered(texts: [Str]) -> List<Text> {
  gather(links.find(lists_of(texts), fi_to_pt())).map(pair => {
    subjects = pair.agreement.all().map(label => " #{label}").join("")
    "{pair.source_term().text()} = {pair.target_term().text()} {pair.status()}{subjects}"
  })
}

test "one line makes a pair direct, whatever else supports it" {
  expect gathered(["fi=en, vero=tax", "en=pt, tax=imposto; taxa", "fi=pt, Vero=imposto"])
    == ["Vero = imposto direct", "vero = taxa tentative"]
}

test "routes through two languages confirm a pair" {
  expect gathered([
    "fi=en, vero=tax",
    "en=pt, tax=imposto",
    "fi=fr, vero=impôt",
    "fr=pt, impôt=imposto",
  ]) == ["vero = imposto confirmed"]
}

test "two routes through one language don't confirm a pair" {
  expect gathered([
    "fi=en, vero=tax",
    "en=pt, tax=imposto",
    "fi=en, vero=levy",
    "en=pt, levy=imposto",
  ]) == ["vero = imposto tentative"]
}

test "routes through two codes for one language don't confirm a pair" {
  expect gathered([
    "fi=ru, vero=налог",
    "pt=ru, imposto=налог",
    "fi=rus, vero=налог",
    "pt=rus, imposto=налог",
  ]) == ["vero = imposto tentative"]
}

test "conflicting labels keep a shared word's meanings apart" {
  expect gathered([
    "fi=en, pankki=bank [finance], ranta [river]=bank",
    "en=pt, bank=banco [finance]; margem [river]",
  ]) == ["pankki = banco tentative #finance", "ranta = margem tentative #river"]
}

test "routes in different subjects don't confirm each other, but an unlabeled one supports both" {
  labeled: List<Str> = [
    "fi=en, virus=virus [health]",
    "en=pt, virus=vírus",
    "fi=fr, virus=virus",
    "fr=pt, virus [computing]=vírus",
  ]

  expect gathered(labeled)
    == ["virus = vírus tentative #health", "virus = vírus tentative #computing"]
  expect gathered(labeled + ["fi=de, virus=Virus", "de=pt, Virus=vírus"])
    == ["virus = vírus confirmed #health", "virus = vírus confirmed #computing"]
}

test "a line that fits only one of two routes doesn't stop them from confirming a pair" {
  plain: Str = "fi=en, maksu=duty"
  with_tax: Str = "fi=en, maksu=duty, maksu=duty [tax]"
  others: List<Str> = [
    "en=pt, duty=taxa [law; tax]",
    "fi=fr, maksu=droit",
    "fr=pt, droit=taxa [fish; law], droit=taxa [law]",
  ]

  expect gathered([plain] + others)
    == ["maksu = taxa confirmed #law #tax", "maksu = taxa tentative #fish #law"]
  expect gathered([with_tax] + others) == [
    "maksu = taxa confirmed #law #tax",
    "maksu = taxa tentative #law #tax",
    "maksu = taxa tentative #fish #law",
  ]
}

test "each of a pair's subjects spells it as its first line does" {
  expect gathered([
    "fi=pt, virus=vírus (m)",
    "fi=en, virus=virus",
    "en=pt, virus=Vírus [health], virus=Vírus [computing]",
  ]) == ["virus = vírus (m) direct #health", "virus = vírus (m) direct #computing"]
}

test "a term has the abbreviations of all its lines" {
  expect gathered(["fi=pt, arvonlisävero (ALV)=IVA, arvonlisävero (abbr. alv); arvonlisävero=IVA"])
    == ["arvonlisävero (ALV, alv) = IVA direct"]
}
