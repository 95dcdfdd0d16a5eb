import tasks
import ./samples { zone_of }

test "warnings are left out once a request only has time to save its change" {
  (time_left, is_worked_out) = each((forever, true), (15s, true), (9s, false), (1ms, false))
  around = Around { zone: zone_of([("a.test", "-all")]), is_whole: true }
  after = zone_of([("a.test", "include:a.test"), ("b.test", "include:gone.test")])
  tasks.limit_waits(time_left, () => {
    expect around.pushed_over(after)?.size == if is_worked_out { 1 } else { none }
    expect around.broken(after)?.size == if is_worked_out { 1 } else { none }
  })
}
