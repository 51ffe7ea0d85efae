import ./samples { fi_to_pt, lists_of }

fn found(texts: [Str]) -> List<Text> {
  find(lists_of(texts), fi_to_pt()).map(link => {
    via = if link is :route(route) { route.via.map(word => word.key).join("+") } else { "directly" }
    "{link.first().citation} {link.first().from.terms[0].text()} {via}"
      + " {link.last().to.terms[0].text()} {link.last().citation}"
  })
}

test "a list can be written either way round" {
  expect found(["en=fi, Bank=pankki", "pt=en, imposto=tax, banco=bank", "pt=fi, imposto=vero"])
    == ["pt-fi:2 vero directly imposto pt-fi:2", "en-fi:2 pankki bank banco pt-en:3"]
}

test "two lines make one route, however many synonyms they share" {
  expect found(["fi=en, pankki=bank; lender", "en=pt, lender; bank=banco"])
    == ["fi-en:2 pankki bank+lender banco en-pt:2"]
}

test "a word that a cell repeats is shared once" {
  expect found(["fi=en, pankki=bank", "en=pt, bank; Bank=banco"])
    == ["fi-en:2 pankki bank banco en-pt:2"]
}

test "an abbreviation links a line that has nothing else" {
  expect found([
    "fi=en, komissio=European Commission (EC)",
    "en=pt, European Community (EC)=Comunidade, EC=CE",
  ]) == ["fi-en:2 komissio EC CE en-pt:3"]
}

test "the same spelling in two languages is no link" {
  expect found(["fi=en, kipu=pain", "fr=pt, pain=pão"]) == []
}

test "a route has only two lines" {
  expect found(["fi=en, vero=tax", "en=fr, tax=impôt", "fr=pt, impôt=imposto"]) == []
}

test "a fine isn't linked to buses" {
  expect found(["fi=de, sakko=Buße", "de=pt, Busse=autocarros"]) == []
}
