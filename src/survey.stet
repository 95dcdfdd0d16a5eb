// Answers questions about every address at once. Neighboring addresses are treated alike until one
// crosses the edge of a block that was tried, so one probe stands for a whole span of them.
import addr { Addr }
import ./addresses { highest, is_before, is_between, lowest, position }
import ./host_terms
import ./lookups { Zone }
import ./policy { Entry, HostTerm }
import ./receiver { Budget, End, Outcome, continued, is_sender, lookup_limit, reading }
import ./work { Effort, Timing }

// Finding a list takes about as long as trying this many entries.
const cost_of_lookup = 16

fn cost_of_list(entries: [Entry]) -> Int { entries.size + cost_of_lookup }

// And so does finding a host and searching its addresses.
const cost_of_host = 48

fn cost_of_hosts(zone: Zone, domain: Text, term: HostTerm) -> Int {
  mail_hosts = if term.is_mx { zone.hosts.get(term.name else domain)?.mx.size else 0 } else { 0 }
  (1 + mail_hosts) * cost_of_host
}

// The outcome for the address that was probed, and for each one after it up to `last`.
pub data Span { outcome: Outcome, last: Addr }

pub fn probe(
  zone: Zone,
  domain: Text,
  entries: [Entry],
  address: Addr,
  budget: Budget,
  edit effort: Effort<any Timing>,
) -> Span {
  decreases budget
  claim terminates
  claim if succeeds { is_between(address, address, result.last) }
  claim if succeeds {
    every other: Addr {
      if is_between(other, address, result.last) {
        result.outcome.equals(reading(zone, domain, entries, other, budget))
      }
    }
  }

  effort.spend(cost_of_list(entries))
  var used = 0, last = highest, at: Size = 0
  loop {
    decreases entries.size - at
    invariant at <= entries.size
    invariant every other: Addr {
      if is_between(other, address, last) {
        reading(zone, domain, entries, other, budget)
          == reading(zone, domain, entries[at..], other, budget - used).after(used)
      }
    }

    (skipped, edge) = skip_blocks(entries[at..], address)
    last = addresses.earlier(last, edge)
    prove every other: Addr {
      if is_between(other, address, last) {
        reading(zone, domain, entries[at..], other, budget - used)
          == reading(zone, domain, entries[at + skipped..], other, budget - used)
      }
    } by {
      prove entries[at..][skipped..] == entries[at + skipped..]
      prove if is_between(other, address, edge) { can_skip(entries[at..], skipped, other) }
    }

    at += skipped
    entry = entries.get(at) else break
    at += 1
    match entry.target {
      :block(block) => {
        outcome = Outcome { end: :matched(entry.qualifier), lookups: used }
        return Span { outcome, last: addresses.earlier(last, block.last) }
      }
      :include(name) | :redirect(name) => {
        used += 1
        if used > budget {
          return Span { outcome: Outcome { end: :gave_up, lookups: used }, last }
        }

        list = zone.lists.get(name)
          else return Span { outcome: Outcome { end: :missing(:list(name)), lookups: used }, last }

        // allow(deep-input): each level takes one lookup of the budget.
        inner = probe(zone, name, list, address, budget - used, edit effort)
        used += inner.outcome.lookups
        last = addresses.earlier(last, inner.last)
        end = receiver.end_of(entry, inner.outcome.end)
        if end is not :unmatched {
          return Span { outcome: Outcome { end, lookups: used }, last }
        }
      }
      :host(term) => {
        used += 1
        if used > budget {
          return Span { outcome: Outcome { end: :gave_up, lookups: used }, last }
        }

        effort.spend(cost_of_hosts(zone, domain, term))
        found = host_terms.answer(zone, domain, entry.qualifier, term, address)
        last = addresses.earlier(last, found.last)
        if found.end is not :unmatched {
          return Span { outcome: Outcome { end: found.end, lookups: used }, last }
        }
      }
    }
  }

  Span { outcome: Outcome { end: :unmatched, lookups: used }, last }
}

// Counts the blocks at the front that don't have the address. They don't have any after it either,
// up to the one that's returned. A survey spends most of its time here.
fn skip_blocks(entries: [Entry], address: Addr) -> (Size, Addr) {
  claim result.0 <= entries.size and is_between(address, address, result.1)
  claim if entries.get(result.0)?.target is some(:block(block)) {
    is_between(address, block.first, block.last)
  }

  claim every other: Addr {
    if is_between(other, address, result.1) { can_skip(entries, result.0, other) }
  }

  var last = highest
  for at, entry in entries {
    invariant every other: Addr {
      if is_between(other, address, last) { can_skip(entries, at, other) }
    }

    :block(block) = entry.target else return (at, last)
    if is_before(address, block.first) {
      if not is_before(last, block.first) { last = addresses.previous(block.first) }
    } else if not is_before(block.last, address) {
      return (at, last)
    }
  }

  (entries.size, last)
}

spec fn can_skip(entries: [Entry], count: Int, address: Addr) -> Bool {
  0 <= count <= entries.size and every zone: Zone, domain: Text, budget: Int {
    reading(zone, domain, entries, address, budget)
      == reading(zone, domain, entries[count..], address, budget)
  }
}

// The most lookups that any sender needs, and a sender that needs them. It's `budget + 1` if the
// count had to stop.
pub data Peak { lookups: Int, address: Addr }

pub fn peak(
  zone: Zone,
  domain: Text,
  entries: [Entry],
  budget: Budget,
  edit effort: Effort<any Timing>,
) -> Peak {
  claim if succeeds {
    is_sender(result.address)
      and reading(zone, domain, entries, result.address, budget).lookups == result.lookups
  }

  claim if succeeds {
    every address: Addr {
      if is_sender(address) {
        reading(zone, domain, entries, address, budget).lookups <= result.lookups
      }
    }
  }

  effort.check_time()
  var span = probe(zone, domain, entries, lowest, budget, edit effort)
  var found = Peak { lookups: span.outcome.lookups, address: lowest }
  if found.lookups > budget { return found }

  // An address that no list names usually reaches the ceiling, so that first probe settles it.
  most = ceiling(zone, domain, entries, budget, edit effort)?.lookups else (budget + 1)
  while found.lookups < most and span.last != highest {
    invariant every address: Addr {
      if is_sender(address) and position(address) <= position(span.last) {
        reading(zone, domain, entries, address, budget).lookups <= found.lookups
      }
    }

    effort.check_time()
    address = next_sender(span.last)
    span = probe(zone, domain, entries, address, budget, edit effort)
    if span.outcome.lookups > found.lookups {
      found = Peak { lookups: span.outcome.lookups, address }
    }
  }

  found
}

// Some sender's check ends at a list or a host that isn't loaded. One that gives up first doesn't
// count.
pub spec fn ends_at_missing(zone: Zone, domain: Text, entries: [Entry]) -> Bool {
  any address: Addr {
    is_sender(address) and reading(zone, domain, entries, address, 10).end is :missing(_)
  }
}

pub fn finds_missing(
  zone: Zone,
  domain: Text,
  entries: [Entry],
  edit effort: Effort<any Timing>,
) -> Bool {
  claim if succeeds { result == ends_at_missing(zone, domain, entries) }

  effort.check_time()

  // The terms alone usually show that there's none, and then no address has to be tried.
  if floor(zone, domain, entries, lookup_limit, edit effort) is not none { return false }

  var span = probe(zone, domain, entries, lowest, lookup_limit, edit effort)
  while span.outcome.end is not :missing(_) {
    invariant every address: Addr {
      if is_sender(address) and position(address) <= position(span.last) {
        span.outcome.end is :missing(_)
          or reading(zone, domain, entries, address, 10).end is not :missing(_)
      }
    }

    if span.last == highest { return false }
    effort.check_time()
    span = probe(zone, domain, entries, next_sender(span.last), lookup_limit, edit effort)
  }

  true
}

// Steps over the IPv4-mapped addresses, which are ::ffff:0:0/96.
fn next_sender(address: Addr) -> Addr {
  require address != highest
  claim is_sender(result) and position(result) > position(address)
  claim every other: Addr {
    if position(address) < position(other) < position(result) { not is_sender(other) }
  }

  next = addresses.next(address)
  if next.unmapped() == next { next } else { :v6(0, 1 << 48) }
}

// No address needs more than `lookups`. Unless `lets_past`, none goes on from an include of this
// list to the next entry.
data Ceiling { lookups: Budget, lets_past: Bool }

spec fn Ceiling.bounds(self, found: receiver.Reading) -> Bool {
  found.lookups <= @lookups and (@lets_past or not goes_past(found.end))
}

spec fn goes_past(end: End) -> Bool { end is :unmatched | :matched(:fail | :softfail | :neutral) }

// Counts the lookups without looking at any address. Returns none if there are over `budget`.
fn ceiling(
  zone: Zone,
  domain: Text,
  entries: [Entry],
  budget: Budget,
  edit effort: Effort<any Timing>,
) -> Ceiling? {
  decreases budget
  claim terminates
  claim if succeeds and result is some(found) { found.lookups <= budget }
  claim if succeeds and result is some(found) {
    every address: Addr {
      every limit: Int { found.bounds(reading(zone, domain, entries, address, limit)) }
    }
  }

  effort.spend(cost_of_list(entries))
  var used = 0, lets_past = false
  for at, entry in entries {
    invariant every address: Addr {
      every limit: Int {
        before = reading(zone, domain, entries[..at], address, limit)
        before.lookups <= used
          and (lets_past or before.end is :unmatched or not goes_past(before.end))
      }
    }

    prove every address: Addr {
      every limit: Int {
        before = reading(zone, domain, entries[..at], address, limit)
        reading(zone, domain, entries, address, limit)
            == continued(zone, domain, before, entries[at..], address, limit)
          and reading(zone, domain, entries[..at + 1], address, limit)
            == continued(zone, domain, before, [entry], address, limit)
      }
    } by {
      receiver.reads_in_order(zone, domain, entries[..at], entries[at..], address, limit)
      receiver.reads_in_order(zone, domain, entries[..at], [entry], address, limit)
      prove entries[..at + 1] == entries[..at] + [entry]
    }

    if entry.qualifier != :pass { lets_past = true }
    match entry.target {
      :block(block) => if block.is_all() { return Ceiling { lookups: used, lets_past } }
      :include(name) | :redirect(name) => {
        used += 1
        if used > budget { return none }
        list = zone.lists.get(name) else return Ceiling { lookups: used, lets_past }

        // allow(deep-input): each level takes one lookup of the budget.
        inner = try ceiling(zone, name, list, budget - used, edit effort)
        used += inner.lookups
        if not inner.lets_past { return Ceiling { lookups: used, lets_past } }
        if entry.target is :redirect(_) { lets_past = true }
      }
      :host(term) => {
        used += 1
        if used > budget { return none }
        effort.spend(cost_of_hosts(zone, domain, term))
        if host_terms.sources(zone, domain, term) is :missing(_) {
          return Ceiling { lookups: used, lets_past }
        }
      }
    }
  }

  Ceiling { lookups: used, lets_past: true }
}

// No address ends at a list or a host that isn't loaded, and any that goes on from an include of
// this list to the next entry has made at least `lookups`.
data Floor { lookups: Int }

spec fn Floor.bounds(self, found: receiver.Reading) -> Bool {
  found.end is not :missing(_) and (found.lookups >= @lookups or not goes_past(found.end))
}

// Follows the lookups without looking at any address. Returns none if something that isn't loaded
// might be reached within `budget`.
fn floor(
  zone: Zone,
  domain: Text,
  entries: [Entry],
  budget: Budget,
  edit effort: Effort<any Timing>,
) -> Floor? {
  decreases budget
  claim terminates
  claim if succeeds and result is some(found) { 0 <= found.lookups <= budget + 1 }
  claim if succeeds and result is some(found) {
    every address: Addr {
      every limit in 0..=budget { found.bounds(reading(zone, domain, entries, address, limit)) }
    }
  }

  effort.spend(cost_of_list(entries))
  var used = 0, fewest = budget + 1
  for at, entry in entries {
    invariant used >= 0 and 0 <= fewest <= budget + 1
    invariant every address: Addr {
      every limit in 0..=budget {
        before = reading(zone, domain, entries[..at], address, limit)
        Floor { lookups: if before.end is :unmatched { used } else { fewest } }.bounds(before)
      }
    }

    prove every address: Addr {
      every limit: Int {
        before = reading(zone, domain, entries[..at], address, limit)
        reading(zone, domain, entries, address, limit)
            == continued(zone, domain, before, entries[at..], address, limit)
          and reading(zone, domain, entries[..at + 1], address, limit)
            == continued(zone, domain, before, [entry], address, limit)
      }
    } by {
      receiver.reads_in_order(zone, domain, entries[..at], entries[at..], address, limit)
      receiver.reads_in_order(zone, domain, entries[..at], [entry], address, limit)
    }

    if entry.qualifier != :pass { fewest = min(fewest, used) }
    match entry.target {
      :block(block) => if block.is_all() { return Floor { lookups: fewest } }
      :include(name) | :redirect(name) => {
        used += 1
        if used > budget { return Floor { lookups: fewest } }

        // allow(deep-input): each level takes one lookup of the budget.
        inner = try floor(zone, name, try zone.lists.get(name), budget - used, edit effort)
        used += inner.lookups
        if entry.target is :redirect(_) { fewest = min(fewest, used) }
      }
      :host(term) => {
        used += 1
        if used > budget { return Floor { lookups: fewest } }
        effort.spend(cost_of_hosts(zone, domain, term))
        if host_terms.sources(zone, domain, term) is :missing(_) { return none }
      }
    }
  }

  Floor { lookups: min(fewest, used) }
}
