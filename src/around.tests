import tasks
import ./samples { zone_of }

test "warnings are left out once a request only has time to save its change" {
  (time_left, is_worked_out) = each((forever, true), (15s, true), (9s, false), (1ms, false))
  deadline = tasks.limit_waits(time_left, Deadline.of_request)
  around = Around { zone: zone_of([("a.test", "-all")]), is_whole: true, deadline }
  after = zone_of([("a.test", "include:a.test"), ("b.test", "include:gone.test")])
  expect around.pushed_over(after, survey.always)?.size == if is_worked_out { 1 } else { none }
  expect around.broken(after, survey.always)?.size == if is_worked_out { 1 } else { none }
}
