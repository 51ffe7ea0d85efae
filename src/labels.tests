test conflict {
  ["finance"], ["geography"] => true
  ["finance"], ["finance"]   => false
  [], ["finance"]            => false
  [], []                     => false
  ["law", "tax"], ["law"]    => false
  ["finance", "general"], ["general", "geography"] => true
}

test "labels are sorted, with no repeats" { expect of(["tax", "law", "tax"]) == ["law", "tax"] }

test "neither an unlabeled entry nor a broad one brings two subjects together" {
  var agreement = Agreement.new()
  agreement.add([])
  agreement.add(["law", "tax"])
  expect agreement.admits(["law"]) and agreement.admits(["tax"])

  agreement.add(["law"])
  expect not agreement.admits(["tax"])
  expect agreement.all() == ["law", "tax"]
}
