import ./protocol { Answer }
import ./request { Goal }
import ./tests/samples { promise, stored, withdraw, work_for }

fn round_for(goal: Goal, node_count: Size = 3) -> Round {
  Round(Job { node: 0, work: work_for(goal) }, 30, node_count)
}

fn Round.told(edit self, from: NodeId, answer: Answer) -> Bool {
  @hear(Reply { from, number: 7, ballot: 30, answer })
}

test "a round writes back the newest value that a majority has" {
  var round = round_for(:show)
  expect not round.told(0, promise(stored(20, 2)))
  expect round.order_for(0) is none and round.order_for(1) == :prepare(7, 30)
  expect round.told(2, promise(stored(10, 5)))
  expect round.order_for(1) == :write(stored(30, 2))

  // A promise that comes after the decision can't change it.
  expect not round.told(1, promise(stored(25, 3)))
  expect not round.told(1, :voted)
  expect round.told(2, :voted)
  expect round.phase() == :finished(:shown(stored(30, 2).quote))
}

test "half of the nodes aren't a majority, however often they answer" {
  var round = round_for(:show, node_count: 4)
  for from in [0, 1, 0, 1] { expect not round.told(from, promise(stored(20, 2))) }
  expect round.told(2, promise(none))
  for from in [0, 1, 0, 1] { expect not round.told(from, :voted) }
  expect round.told(3, :voted)
}

test "replies to other rounds don't count" {
  var round = round_for(:show, node_count: 1)
  expect not round.hear(Reply { from: 0, number: 7, ballot: 27, answer: promise(none) })
  expect not round.hear(Reply { from: 0, number: 8, ballot: 30, answer: promise(none) })
  expect round.phase() == :preparing
}

test "an edit may land from the moment that it's sent out" {
  var round = round_for(withdraw, node_count: 1)
  expect round.job.timed_out(:retries) == :refused(:no_majority)
  expect round.told(0, promise(stored(20, 2)))
  expect round.job.timed_out(:retries) == :uncertain(:no_majority)
}

test "only a higher ballot outranks a round" {
  var round = round_for(:show)
  _ = round.told(0, :outranked(30))
  expect not round.needs_retry()
  _ = round.told(0, :outranked(31))
  expect round.needs_retry()
}
