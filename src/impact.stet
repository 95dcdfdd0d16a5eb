// Which domains a change pushes over the lookup limit, or breaks with a list or a host that isn't
// loaded.
import addr { Addr }
import json { Json }
import ./lookups { Lookup, Zone, agree_on, is_closed, leads_to }
import ./receiver { reading }
import ./survey { ends_at_missing }
import ./usage { Usage, is_over_limit }
import ./work { Effort, Timing }

part proofs/impact

// One edit can affect many thousands of domains, so each is counted less far than
// receiver.counting_limit. Whether it's over the limit is exact either way.
const most_counted_in_warning = 30

// `before` is none for a domain that had no list.
pub data Warning { domain: Text, before: Usage?, after: Usage }
pub Warning is Json { writes_null = true }

pub spec fn is_pushed_over(before: Zone, after: Zone, domain: Text) -> Bool {
  after.lists.get(domain) is some(list)
    and is_over_limit(after, domain, list)
    and not (before.lists.get(domain) is some(earlier) and is_over_limit(before, domain, earlier))
}

spec fn Warning.has_exact_counts(self, before: Zone, after: Zone) -> Bool {
  after.lists.get(@domain) is some(list)
    and @after.is_exact(after, @domain, list, 30)
    and match before.lists.get(@domain) {
      some(earlier) => @before is some(counted) and counted.is_exact(before, @domain, earlier, 30)
      none => @before is none
    }
}

pub fn warnings(before: Zone, after: Zone, edit effort: Effort<any Timing>) -> List<Warning> {
  claim if succeeds {
    every domain: Text {
      result.any(warning => warning.domain == domain) == is_pushed_over(before, after, domain)
    }
  }

  claim if succeeds {
    every warning in result { warning.has_exact_counts(before, after) }
  }

  var found = List<Warning>()
  for domain, list in after.lists {
    // The prover can find this, but only by its longer search.
    invariant every warning in found { warning.has_exact_counts(before, after) }

    now = usage.measure(after, domain, list, most_counted_in_warning, edit effort)
    if not now.is_over_limit { continue }

    earlier: Usage? = if before.lists.get(domain) is some(old_list) {
      usage.measure(before, domain, old_list, most_counted_in_warning, edit effort)
    } else {
      none
    }

    if not (earlier?.is_over_limit else false) {
      found.push(Warning { domain, before: earlier, after: now })
    }
  }

  found.sorted_by(warning => warning.domain[..])
}

pub spec fn is_broken(before: Zone, after: Zone, domain: Text) -> Bool {
  after.lists.get(domain) is some(list)
    and ends_at_missing(after, domain, list)
    and not (before.lists.get(domain) is some(earlier) and ends_at_missing(before, domain, earlier))
}

pub fn broken(before: Zone, after: Zone, edit effort: Effort<any Timing>) -> List<Text> {
  claim if succeeds {
    every domain: Text { result.has(domain) == is_broken(before, after, domain) }
  }

  var found = List<Text>()
  for domain, list in after.lists {
    if not survey.finds_missing(after, domain, list, edit effort) { continue }
    if before.lists.get(domain) is some(earlier)
        and survey.finds_missing(before, domain, earlier, edit effort) {
      continue
    }

    found.push(domain)
  }

  found.sorted()
}

// An edit or a deletion only fetches the lists and hosts around it. This says which those have to
// be, and that they give the same names as all of them would.
pub proof fn fetched_lists_are_enough(
  all: Zone,
  all_after: Zone,
  fetched: Zone,
  fetched_after: Zone,
  edited: Set<Lookup>,
  affected: Set<Lookup>,
  reached: Set<Lookup>,
  domain: Text,
) {
  require every lookup: Lookup {
    if edited.has(lookup) {
      agree_on(all_after, fetched_after, lookup)
    } else {
      agree_on(all, all_after, lookup) and agree_on(fetched, fetched_after, lookup)
    }
  }

  // storage.host_users and storage.dependents find what's edited, and each list that leads to
  // something that it has found.
  require every lookup in edited { affected.has(lookup) }
  require is_closed(all, lookup => not affected.has(lookup))

  // storage.fetch follows those lists, and whatever the edit newly leads to.
  require every name: Text {
    if affected.has(:list(name)) { reached.has(:list(name)) }
  }

  require every lookup: Lookup, next: Lookup {
    if edited.has(lookup) and leads_to(all_after, lookup, next) { reached.has(next) }
  }

  require is_closed(all, lookup => reached.has(lookup))
  require every lookup in reached { agree_on(all, fetched, lookup) }
  require every name: Text {
    if fetched.lists.has(name) { reached.has(:list(name)) }
  }

  claim is_pushed_over(fetched, fetched_after, domain) == is_pushed_over(all, all_after, domain)
  claim is_broken(fetched, fetched_after, domain) == is_broken(all, all_after, domain)

  if reached.has(:list(domain)) {
    stands_alike(all, fetched, lookup => reached.has(lookup), domain)
    stands_alike(all_after, fetched_after, lookup => reached.has(lookup), domain)
  } else {
    stands_alike(all, all_after, lookup => not affected.has(lookup), domain)
  }
}

// This is why a deletion's reply has no `pushed_over`.
pub proof fn deleting_pushes_nobody_over(before: Zone, after: Zone, domain: Text) {
  require every lookup: Lookup {
    if after.has(lookup) { agree_on(after, before, lookup) }
  }

  claim not is_pushed_over(before, after, domain)

  list = after.lists.get(domain) else return
  prove every address: Addr {
    if reading(after, domain, list, address, 10).end is :gave_up {
      reading(before, domain, list, address, 10).end is :gave_up
    }
  } by {
    receiver.reads_only_inside(after, before, _ => true, domain, list, address, 10)
  }

  prove after.has(:list(domain)) and agree_on(after, before, :list(domain))
}
