import tasks
import ./samples { zone_of }

test "warnings are left out once a request only has time to save its change" {
  (time_left, is_worked_out) = each((forever, true), (15s, true), (9s, false), (1ms, false))
  deadline = tasks.limit_waits(time_left, Deadline.of_request)
  around = Around { zone: zone_of([("a.test", "-all")]), is_whole: true, deadline }
  after = zone_of([("a.test", "include:a.test"), ("b.test", "include:gone.test")])
  var effort = around.effort(timer.Yield {})
  expect around.pushed_over(after, edit effort)?.size == if is_worked_out { 1 } else { none }
  expect around.broken(after, edit effort)?.size == if is_worked_out { 1 } else { none }
}

test "a warning is worked out even if the one before it used all of its entries or its time" {
  around = Around { zone: Zone {}, is_whole: true, deadline: Deadline.of_request() }
  var effort = around.effort(timer.Yield {})
  if each(true, false) { effort.spend(500_000_000) } else { _ = tasks.sleep(2s) }
  expect around.broken(zone_of([("b.test", "include:gone.test")]), edit effort)?.size == 1
}
