import ./tests/samples { marker, promise, stored }

// Quote 7 was written in ballot 10, marked in ballot 20, and then erased.
fn after_erasure() -> Acceptor {
  var acceptor = Acceptor()
  expect acceptor.answer(:write(stored(10))) == :voted
  expect acceptor.answer(:write(marker(20))) == :voted
  expect acceptor.answer(:forget(7, 20)) == :forgot
  acceptor
}

test "a promise shuts out earlier rounds, for that quote alone" {
  var acceptor = Acceptor()
  expect acceptor.answer(:prepare(7, 5)) == promise(none)
  expect acceptor.answer(:prepare(7, 5)) == promise(none)
  expect acceptor.answer(:prepare(7, 4)) == :outranked(5)
  expect acceptor.answer(:write(stored(4))) == :outranked(5)
  expect acceptor.answer(:write(stored(4, number: 8))) == :voted
}

test "a promise carries the latest vote from an earlier round" {
  var acceptor = Acceptor()
  expect acceptor.answer(:write(stored(5))) == :voted
  expect acceptor.answer(:prepare(7, 5)) == :outranked(5)
  expect acceptor.answer(:prepare(7, 6)) == promise(stored(5))
  expect acceptor.answer(:prepare(7, 9)) == promise(stored(5))
}

test "old messages can't revive an erased quote, or its marker" {
  var acceptor = after_erasure()
  expect acceptor.answer(each(Order.write(stored(10)), :write(marker(20)), :prepare(7, 20)))
    == :outranked(21)
  expect acceptor.numbers().is_empty()
}

test "a later round's marker gets a vote, but isn't kept" {
  var acceptor = after_erasure()
  expect acceptor.answer(:write(marker(30))) == :voted
  expect acceptor.answer(:prepare(7, 40)) == promise(none, is_retired: true)
  expect acceptor.numbers().is_empty()
}

test "asking after an erased quote is a promise, but leaves no register" {
  var acceptor = after_erasure()
  expect acceptor.answer(:prepare(7, 30)) == promise(none, is_retired: true)
  expect acceptor.answer(:write(marker(29))) == :outranked(30)
  expect acceptor.numbers().is_empty()
}

test "erasing keeps a promise that was made after the marker" {
  var acceptor = Acceptor()
  _ = acceptor.answer(:write(marker(20)))
  _ = acceptor.answer(:prepare(7, 50))
  _ = acceptor.answer(:forget(7, 20))
  expect acceptor.answer(:write(marker(40))) == :outranked(50)
}

test "the cutoff doesn't hold up live quotes or new ones" {
  var acceptor = Acceptor()
  _ = acceptor.answer(:write(stored(1, number: 3)))
  _ = acceptor.answer(:forget(7, 20))
  expect acceptor.answer(:write(stored(2, number: each(3, 8)))) == :voted
}
