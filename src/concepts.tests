import ./samples { banks_in_finnish, banks_in_portuguese, fi_to_pt, lists_of }

fn shown(found: [Pair]) -> Text {
  found.map(pair => "{pair.source}={pair.target}").sorted().join(" ")
}

// Returns a text for each concept, and then one for the crossed pairs if there are any.
fn grouped(texts: [Str]) -> List<Text> {
  grouping = group(pairs.gather(links.find(lists_of(texts), fi_to_pt())))
  var lines = grouping.concepts.map(concept => shown(concept.pairs))
  if grouping.crossed.size > 0 { lines.push("crossed: {shown(grouping.crossed)}") }
  lines
}

test "with one route and no labels, each pair of lines is a concept of its own" {
  expect grouped([banks_in_finnish, banks_in_portuguese])
    == ["pankki=banco", "pankki=margem", "ranta=banco", "ranta=margem"]
}

test "a second route separates the meanings" {
  expect grouped([
    banks_in_finnish,
    banks_in_portuguese,
    "fi=fr, pankki=banque, ranta=rive",
    "fr=pt, banque=banco, rive=margem",
  ]) == ["pankki=banco", "ranta=margem", "crossed: pankki=margem ranta=banco"]
}

test "direct lines separate the meanings, even where one cell has both" {
  expect grouped([
    banks_in_finnish,
    "en=pt, bank=banco; margem",
    "fi=pt, pankki=banco, ranta=margem",
  ]) == ["pankki=banco", "ranta=margem", "crossed: pankki=margem ranta=banco"]
}

test "a pair is kept while the meaning of either of its lines is open" {
  expect grouped([banks_in_finnish, banks_in_portuguese, "fi=pt, pankki=banco"])
    == ["pankki=banco", "pankki=margem", "ranta=banco", "ranta=margem"]
}

test "what's known of one shared word says nothing about another on its line" {
  expect grouped([
    "fi=en, kuusi=six; spruce, näre=spruce",
    "en=pt, six=seis, spruce=abeto",
    "fi=pt, kuusi=seis, näre=abeto",
  ]) == ["kuusi=seis", "näre=abeto", "kuusi=abeto"]
}

test "synonyms are one concept" {
  expect grouped([
    "fi=en, auto; kärry=car",
    "en=pt, car=carro; viatura",
    "fi=pt, auto=carro, kärry=viatura",
  ]) == ["auto=carro auto=viatura kärry=carro kärry=viatura"]
}

test "settled pairs that share a step are one concept" {
  expect grouped([
    "fi=en, vero=tax",
    "en=pt, tax=imposto, tax=tributo",
    "fi=pt, vero=imposto, vero=tributo",
  ]) == ["vero=imposto vero=tributo"]
}

test "an unlabeled line doesn't join two subjects" {
  expect grouped([
    "fi=en, hiiri=mouse",
    "en=pt, mouse=rato [computing], mouse=camundongo [zoology]",
    "fi=pt, hiiri=rato; camundongo",
  ]) == ["hiiri=rato", "hiiri=camundongo"]
}

test "a route crosses meanings only if it does so at each of its shared words" {
  expect grouped([
    "fi=en, pankki=bank; lender, ranta=bank",
    "en=pt, bank=banco, bank; lender=margem",
    "fi=pt, pankki=banco, ranta=margem",
  ]) == ["pankki=banco", "ranta=margem", "pankki=margem", "crossed: ranta=banco"]
}

test "tentative synonyms are one concept" {
  expect grouped(["fi=en, auto; kärry=car", "en=pt, car=carro"]) == ["auto=carro kärry=carro"]
}
