fn named(name: Str) -> Reference { Reference.of(name) else panic("it's a reference") }

fn receipt_for(name: Str, revision: Revision) -> Receipt {
  Receipt { reference: named(name), made_by: :accept(revision), revision }
}

test "a reference is 1 to 32 ASCII letters, digits or hyphens" {
  expect Reference.of(each("a", "-", "0", "Zz-09", "x".repeat(32))) is not none
  expect Reference.of(each("", "a_b", "a.b", "a b", "é", "x".repeat(33))) is none
}

test "receipts are found as they would be in a Map" (given: List<Receipt>, other: Reference) {
  var receipts = Receipts(), plain = Map<Reference, Receipt>()
  for receipt in given {
    receipts = receipts.adding(receipt)
    plain[receipt.reference] = receipt
  }

  for reference in plain.keys() + [other] { expect receipts.get(reference) == plain.get(reference) }
}

test "references that differ only in case or length are kept apart" {
  var receipts = Receipts()
  for size in 1..=32 {
    receipts = receipts.adding(receipt_for("a".repeat(size), size))
  }

  for size in 1..=32 {
    expect receipts.get(named("a".repeat(size)))?.revision == size
    expect receipts.get(named("A".repeat(size))) is none
  }
}

test "adding a receipt leaves earlier copies as they were" {
  first = Receipts().adding(receipt_for("a", 1))
  second = first.adding(receipt_for("b", 2))
  expect first.get("b") is none and second.get("b") == receipt_for("b", 2)
}
