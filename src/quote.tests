import ./tests/samples { open_at, terms }

const third = open_at(3)

fn fourth(status: Status) -> Ruling { :allowed(Quote { revision: 4, status }) }

test "a quote is created once" {
  expect apply(none, :create(terms)) == :allowed(open_at(1))
  expect apply(third, :create(terms)) == :denied(:exists)
  expect apply(none, each(Edit.withdraw, :accept(1), :revise(Change { panels: 1 })))
    == :denied(:missing)
}

test "a revision keeps what it doesn't name" {
  expect apply(third, :revise(Change { panels: 14 }))
    == fourth(:open(Terms { ..terms, panels: 14 }))
  expect apply(third, :revise(Change { price: 0 })) == fourth(:open(Terms { ..terms, price: 0 }))
}

test "a conditional revision needs the revision that it names" {
  expect apply(third, :revise(Change { panels: 12, only_at: 3 })) == fourth(:open(terms))
  expect apply(third, :revise(Change { panels: 12, only_at: each(2, 4) })) == :denied(:stale(3))
}

test "an acceptance needs the exact revision" {
  expect apply(third, :accept(3)) == fourth(:frozen(terms))
  expect apply(third, :accept(each(2, 4))) == :denied(:stale(3))
}

test "a withdrawal leaves no terms" { expect apply(third, :withdraw) == fourth(:withdrawn) }

test "frozen and withdrawn quotes refuse every edit" (request: Edit) {
  expect apply(Quote { ..third, status: :frozen(terms) }, request) == :denied(:frozen)
  expect apply(Quote { ..third, status: :withdrawn }, request) == :denied(:withdrawn)
}
