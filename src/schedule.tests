import ./steps { pass_order }

test "a pass has every step once, except the check that comes between passes" {
  step = each(Step.all)
  expect pass_order.count(task => task == :boxes(step)) == if step is :check_ready { 0 } else { 1 }
}

test "a pass from a bookmark has the urgent steps, the carrier's, and the tasks after it" {
  expect pass_order.filter(task => not is_skipped(task, :shelf))
    == [Step.check_before_void, :cancel, :void, :void_departed, :order, :buy, :attach].map(
      step => Task.boxes(step)
    )
  expect not pass_order.any(task => is_skipped(task, :boxes(:check_ready)))
}

test "a busy call is retried in the next round, a failed one at the next poll, and a refused one never" {
  (cause, between_polls, at_poll) = each(
    (Cause.busy, true, true),
    (Cause.failed, false, true),
    (Cause.silent, false, true),
    (Cause.refused, false, false),
  )
  var schedule = Schedule()
  schedule.note_failure(:void, "B", Trouble { cause, message: "" })
  expect not schedule.allows(:void, "B")

  schedule.begin_round(is_poll: false)
  expect schedule.allows(:void, "B") == between_polls
  schedule.begin_round(is_poll: true)
  expect schedule.allows(:void, "B") == at_poll
}
