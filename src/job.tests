import ./tests/samples { withdraw, work_for }

test "a job that reaches its limit is refused only if no sending of its edit can land" {
  plain = Job { node: 0, work: work_for(withdraw, limit: 500) }
  named = Job { node: 0, work: work_for(:change(:withdraw, "w"), limit: 500) }
  sent_out = Job { ..each(plain, named), attempts: [Attempt { ballot: 22, revision: 3 }] }
  expect plain.timed_out(:limit) == :refused(:out_of_time(500))
  expect named.timed_out(:limit) == :uncertain(:earlier_sending(:out_of_time(500)))
  expect sent_out.timed_out(:limit) == :uncertain(:out_of_time(500))
}
