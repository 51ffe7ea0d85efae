import ./samples { fi_to_pt, lists_of }

fn rows(texts: [Str]) -> List<Text> {
  build(lists_of(texts), fi_to_pt()).rows
    .map(row => { "{row.pair.source} {row.pair.target} {row.pair.status()}" })
}

test "a direct translation ranks first, however many routes agree on another" {
  expect rows([
    "fi=en, vero=tax",
    "en=pt, tax=contribuição; imposto",
    "fi=fr, vero=impôt",
    "fr=pt, impôt=imposto",
    "fi=pt, vero=tributo",
  ]) == ["vero tributo direct", "vero imposto confirmed", "vero contribuição tentative"]
}

test "source terms are in order, whatever their case and accents" {
  expect rows(["fi=pt, vero=imposto, EKP=BCE, ääni=voto, direktiivi=diretiva"])
    == ["ääni voto direct", "direktiivi diretiva direct", "EKP BCE direct", "vero imposto direct"]
}
