test "with a reference, five refusals become doubts and the rest stay" (request: Edit) {
  doubtful =
    each(Refusal.node_down, :no_majority, :objection(:withdrawn), :objection(:missing), :retired)

  expect Goal.change(request, none).refusing(doubtful) == :refused(doubtful)
  expect Goal.change(request, "a").refusing(doubtful) == :uncertain(:earlier_sending(doubtful))
  for sure in [Refusal.objection(:exists), :objection(:stale(2)), :objection(:frozen)] {
    expect Goal.change(request, "a").refusing(sure) == :refused(sure)
  }
}
