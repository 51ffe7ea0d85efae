import ./samples { fi_to_pt, lists_of }

fn rows(texts: [Str]) -> List<Text> {
  build(lists_of(texts), fi_to_pt()).rows
    .map(row => { "{row.pair.source} {row.pair.target} {row.pair.status()}" })
}

test "a direct translation ranks first, however many routes agree on another" {
  expect rows([
    "fi=en, vero=tax",
    "en=pt, tax=contribuição; imposto",
    "fi=fr, vero=impôt",
    "fr=pt, impôt=imposto",
    "fi=pt, vero=tributo",
  ]) == ["vero tributo direct", "vero imposto confirmed", "vero contribuição tentative"]
}

test "source terms are in order, whatever their case and accents" {
  expect rows(["fi=pt, vero=imposto, EKP=BCE, ääni=voto, direktiivi=diretiva"])
    == ["ääni voto direct", "direktiivi diretiva direct", "EKP BCE direct", "vero imposto direct"]
}

test "concepts are numbered in order, and a pair that crosses meanings has no row" {
  built = build(
    lists_of([
      "fi=en, ranta=bank, pankki; luottolaitos=bank, ankka=duck",
      "en=pt, bank=banco, bank=margem, duck=pato",
      "fi=pt, ranta=margem, pankki; luottolaitos=banco",
    ]),
    fi_to_pt(),
  )

  expect built.rows.map(row => "{row.concept} {row.pair.source} {row.pair.target}")
    == ["1 ankka pato", "2 luottolaitos banco", "2 pankki banco", "3 ranta margem"]
}
