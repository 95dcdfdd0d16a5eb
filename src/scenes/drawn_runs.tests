// Drawn runs of calls, compared with the model in src/runs.tests.
import keys { KeyChecks }
import server/db
import server/scenarios
import server/test_db
import ../main { fake_keys, with_server }
import ../model
import ../runs { Action, Run }
import ../storage
import ./api { add_customer, admin, includes }

with scenarios
with Keys, KeyChecks = fake_keys()

// Few drawn lists can be shortened, so a run starts with some that are. d0.test is at the limit.
fn start_run(has_host_terms: Bool) -> Run {
  var run = Run.new(admin(), add_customer("ann"), add_customer("bo"))
  for name in 0..4 {
    machine = model.Machine { addresses: [(name == 1, name + 4)], mx: [name, name / 2] }
    run.load_host(model.domain(name), machine.host())
  }

  run.load("d4.test", "v=spf1 ip4:10.0.0.4")
  run.load("d3.test", "v=spf1 -ip4:10.0.0.1 ip4:10.0.0.0/30 ~all include:d4.test")
  run.load("d2.test", "v=spf1 include:d3.test ip6:2001:db8::2")
  run.load("d1.test", "v=spf1 include:d2.test -all")
  run.load("d0.test", "v=spf1 {includes("d1.test", 3)} ~include:d4.test -all")
  run.shorten("d0.test", 1, caller: 1)
  run.shorten("d2.test", 0, caller: 2)
  run.shorten("d0.test", 0, caller: runs.staff_account)
  if has_host_terms {
    run.load("d3.test", "v=spf1 -a:d0.test/31 ip4:10.0.0.0/30 ~all")
    run.load("d1.test", "v=spf1 mx:d3.test redirect=d2.test")
    run.load("d0.test", "v=spf1 ~a mx {includes("d1.test", 1)} ?a:d2.test//127 redirect=d2.test")
    run.shorten("d0.test", 1, caller: 1)
    run.shorten("d1.test", 1, caller: 2)
  }

  run
}

// These are what impact.fetched_lists_are_enough requires of the queries.
fn expect_right_lists_fetched(run: Run, domain: Str) {
  with db.Pool = db.new_pool(), db.Db = test_db.of_scene() {
    expect db.snapshot(tx => storage.fetch(edit tx, [:list(domain)])).zone.lists.keys().sorted()
      == run.reached_from([domain]).filter(other => run.is_loaded(other))
    expect db.snapshot(tx => storage.fetch(edit tx, [:list(domain)])).zone.hosts.keys().sorted()
      == run.hosts_of(domain).filter(name => run.has_host(name))
    expect db
        .snapshot(tx => storage.dependents(edit tx, storage.host_users(edit tx, domain)))
        .sorted()
      == List.filled_by(5, model.domain).filter(other => run.hosts_of(other).has(domain))
    expect db.snapshot(tx => storage.dependents(edit tx, [domain])).sorted()
      == List.filled_by(5, model.domain).filter(other => run.reached_from([other]).has(domain))
  }
}

test "warnings, verdicts and staleness agree with a model that has every list and host" (
  actions: [Action; 20],
  has_host_terms: Bool,
) {
  set_time_limit(120s)
  with_server(() => {
    var run = start_run(has_host_terms)
    for at, action in actions {
      run.act(action)
      run.expect_no_change_forgotten()
      run.expect_same_staleness()
      run.expect_same_list(model.domain(at % 5))
    }

    for name in 0..5 { expect_right_lists_fetched(run, model.domain(name)) }
  })
}
