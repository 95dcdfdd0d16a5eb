data Sleep { duration: Duration }

Sleep is Pause {
  fn pause(edit self) -> Bool { tasks.sleep(@duration) is :woke }
}

data Canceled {}

Canceled is Pause {
  fn pause(edit self) -> Bool { false }
}

// Works in steps of 10 ms until it's told to stop. Returns how long it worked, and how long that
// took.
fn work_until_stopped(lists: Size, pause_for: Duration) -> (Duration, Duration) {
  began = Clock.monotonic()
  deadline = tasks.limit_waits(30s, Deadline.of_request)
  var time = Timer.new(deadline, lists, Sleep { duration: pause_for }), worked = 0s
  while time.may_go_on() {
    _ = tasks.sleep(10ms)
    worked += 10ms
  }

  (worked, Clock.monotonic() - began)
}

test "a warning gets more time for more lists, and its pauses don't use that up" {
  expect work_until_stopped(0, 0s) == (2s, 2s)
  expect work_until_stopped(30_000, 0s) == (8s, 8s)
  expect work_until_stopped(0, 100ms).0 == 2s
}

test "a warning ends by the deadline, however many lists there are and however busy its core is" {
  expect work_until_stopped(1_000_000, each(0s, 450ms)).1 <= 20s + 10ms
}

test "a warning ends if its request can't go on after a pause" {
  var time = Timer.new(Deadline.of_request(), 0, Canceled {})
  expect time.may_go_on()
  _ = tasks.sleep(50ms)
  expect not time.may_go_on()
}
