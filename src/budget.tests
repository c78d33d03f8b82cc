import tasks

test "runs out of tries or of time, whichever is first" {
  var few = Budget.new(2), many = Budget.new(1_000, 5s)
  expect few.spend_try() and few.spend_try() and not few.spend_try()
  expect many.spend_try()
  _ = tasks.sleep(5s)
  expect not many.spend_try()
}

test "an unlimited one never runs out" {
  var budget = Budget.unlimited()
  _ = tasks.sleep(1h)
  expect budget.spend_try()
}
