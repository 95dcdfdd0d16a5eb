// What a mail receiver makes of a list. `reading` is the definition that the claims in other
// modules are measured against, so it's kept plain, and no code runs it.
import addr { Addr }
import json { Json }
import ./addresses { is_between }
import ./lookups { Lookup, Zone, agree_on, is_closed, refers_to, stays_inside }
import ./policy { Entry, HostTerm, Qualifier }

part proofs/receiver

// A receiver makes this many lookups, and gives up when it needs another.
pub const lookup_limit = 10

// Staff and customers need counts beyond the limit, but a loop's count has to stop somewhere.
pub const counting_limit = 1_000

// A number of lookups that may be made. Each is a level of recursion at worst.
pub type Budget = Int where 0 <= it <= counting_limit

// A receiver reads ::ffff:192.0.2.1 as 192.0.2.1 (RFC 7208, section 5), so no list is ever tried on
// the first of those.
pub spec fn is_sender(address: Addr) -> Bool { address.unmapped() == address }

pub type End = matched(Qualifier) | unmatched | missing(Lookup) | gave_up

// The lookup at which a receiver gives up is counted too.
pub spec data Reading { end: End, lookups: Int }

pub spec fn Reading.after(self, earlier_lookups: Int) -> Reading {
  Reading { end: @end, lookups: earlier_lookups + @lookups }
}

// `domain` is the one whose list the entries are written in.
pub spec fn reading(
  zone: Zone,
  domain: Text,
  entries: [Entry],
  address: Addr,
  budget: Int,
) -> Reading {
  decreases (max(budget, 0), entries.size)
  claim result.lookups >= 0
  claim if budget >= 0 { (result.end is :gave_up) == (result.lookups > budget) }
  claim if budget >= 0 { result.lookups <= budget + 1 }
  claim if budget < 0 and result.end is not :gave_up { result.lookups == 0 }

  entry = entries.first() else return Reading { end: :unmatched, lookups: 0 }
  match entry.target {
    :block(block) => {
      if is_between(address, block.first, block.last) {
        return Reading { end: :matched(entry.qualifier), lookups: 0 }
      }

      reading(zone, domain, entries[1..], address, budget)
    }
    :include(name) => {
      if budget <= 0 { return Reading { end: :gave_up, lookups: 1 } }
      list = zone.lists.get(name) else return Reading { end: :missing(:list(name)), lookups: 1 }
      inner = reading(zone, name, list, address, budget - 1)
      used = 1 + inner.lookups
      match inner.end {
        :matched(:pass) => Reading { end: :matched(entry.qualifier), lookups: used }
        :missing(_) | :gave_up => Reading { end: inner.end, lookups: used }
        :matched(_) | :unmatched =>
          reading(zone, domain, entries[1..], address, budget - used).after(used)
      }
    }
    :redirect(name) => {
      if budget <= 0 { return Reading { end: :gave_up, lookups: 1 } }
      list = zone.lists.get(name) else return Reading { end: :missing(:list(name)), lookups: 1 }
      inner = reading(zone, name, list, address, budget - 1).after(1)
      if inner.end is not :unmatched { return inner }

      // In a record, no entries are left.
      reading(zone, domain, entries[1..], address, budget - inner.lookups).after(inner.lookups)
    }
    :host(term) => {
      if budget <= 0 { return Reading { end: :gave_up, lookups: 1 } }
      end = host_end(zone, domain, entry.qualifier, term, address)
      if end is not :unmatched { return Reading { end, lookups: 1 } }
      reading(zone, domain, entries[1..], address, budget - 1).after(1)
    }
  }
}

// A mail host that isn't loaded is an error even for the addresses of the others.
pub spec fn host_end(
  zone: Zone,
  domain: Text,
  qualifier: Qualifier,
  term: HostTerm,
  address: Addr,
) -> End {
  claim result is not :gave_up
  claim if result is :matched(given) { given == qualifier }

  name: Text = term.name else domain
  if not term.is_mx {
    named = zone.hosts.get(name) else return :missing(:a(name))
    return if named.matches(term.lengths, address) { :matched(qualifier) } else { :unmatched }
  }

  mx = zone.hosts.get(name)?.mx else return :missing(:mx(name))
  if mx.find_where(each => not zone.hosts.has(each)) is some(at) { return :missing(:a(mx[at])) }
  is_match = any each in mx {
    zone.hosts.get(each) is some(found) and found.matches(term.lengths, address)
  }

  if is_match { :matched(qualifier) } else { :unmatched }
}

// No receiver can tell the two apart, whatever is loaded.
pub spec fn are_equivalent(a: [Entry], b: [Entry]) -> Bool {
  every zone: Zone {
    every domain: Text, address: Addr {
      every limit: Int {
        reading(zone, domain, a, address, limit) == reading(zone, domain, b, address, limit)
      }
    }
  }
}

// A receiver only goes on to the later entries if none of the earlier ones decides.
pub proof fn reads_in_order(
  zone: Zone,
  domain: Text,
  earlier: [Entry],
  later: [Entry],
  address: Addr,
  budget: Int,
) {
  claim reading(zone, domain, earlier + later, address, budget) == continued(
    zone,
    domain,
    reading(zone, domain, earlier, address, budget),
    later,
    address,
    budget,
  )
}

pub spec fn continued(
  zone: Zone,
  domain: Text,
  so_far: Reading,
  later: [Entry],
  address: Addr,
  budget: Int,
) -> Reading {
  if so_far.end is not :unmatched { return so_far }
  reading(zone, domain, later, address, budget - so_far.lookups).after(so_far.lookups)
}

// A receiver that finishes would read the same with any other budget that's enough. So "with no
// limit" means with any budget that it doesn't run out of.
pub proof fn enough_is_enough(
  zone: Zone,
  domain: Text,
  entries: [Entry],
  address: Addr,
  budget: Int,
  other: Int,
) {
  claim if reading(zone, domain, entries, address, budget).end is not :gave_up
      and other >= reading(zone, domain, entries, address, budget).lookups {
    reading(zone, domain, entries, address, other)
      == reading(zone, domain, entries, address, budget)
  }
}

// A receiver only depends on the lists and hosts that it can be sent to. Loading one of those that
// was missing only matters if that's where it stopped.
pub proof fn reads_only_inside(
  zone: Zone,
  other: Zone,
  is_inside: fn(Lookup) -> Bool,
  domain: Text,
  entries: [Entry],
  address: Addr,
  budget: Int,
) {
  require is_closed(zone, is_inside) and stays_inside(domain, entries, is_inside)
  require every lookup: Lookup {
    if is_inside(lookup) and zone.has(lookup) { agree_on(zone, other, lookup) }
  }

  decreases (max(budget, 0), entries.size)
  claim reading(other, domain, entries, address, budget)
      == reading(zone, domain, entries, address, budget)
    or (reading(zone, domain, entries, address, budget).end is :missing(lookup)
      and is_inside(lookup)
      and other.has(lookup)
      and not zone.has(lookup))

  entry = entries.first() else return
  if entry.target is :block(block) and block.is_all() { return }
  prove every lookup: Lookup {
    if refers_to(domain, entries[1..], lookup) { refers_to(domain, entries, lookup) }
  }

  match entry.target {
    :block(_) => reads_only_inside(zone, other, is_inside, domain, entries[1..], address, budget)
    :host(term) => {
      prove refers_to(domain, entries, lookups.host_lookup(domain, term))

      host_only_inside(zone, other, is_inside, domain, entry.qualifier, term, address)
      reads_only_inside(zone, other, is_inside, domain, entries[1..], address, budget - 1)
    }
    :include(name) | :redirect(name) => {
      prove refers_to(domain, entries, :list(name))

      if budget > 0 and zone.lists.get(name) is some(list) {
        prove every next: Lookup {
          if refers_to(name, list, next) { lookups.leads_to(zone, :list(name), next) }
        }

        used = 1 + reading(zone, name, list, address, budget - 1).lookups
        reads_only_inside(zone, other, is_inside, name, list, address, budget - 1)
        reads_only_inside(zone, other, is_inside, domain, entries[1..], address, budget - used)
      }
    }
  }
}

pub data Outcome { end: End, lookups: Int }

pub spec fn Outcome.equals(self, expected: Reading) -> Bool {
  @end == expected.end and @lookups == expected.lookups
}

// What an include or a redirect comes to, given how its list ended. For an include, only a pass
// there is a match, and anything else that isn't an error sends the receiver on to the next entry.
pub fn end_of(entry: Entry, take inner: End) -> End {
  if entry.target is :redirect(_) { return inner }
  match inner {
    :matched(:pass) => :matched(entry.qualifier)
    :matched(_) | :unmatched => :unmatched
    :missing(_) | :gave_up => inner
  }
}

pub type Verdict = pass | fail | softfail | neutral | permerror
pub Verdict is Json

pub table verdict_of(end: End) -> Verdict {
  :matched(:pass)                  => :pass
  :matched(:fail)                  => :fail
  :matched(:softfail)              => :softfail
  :matched(:neutral) or :unmatched => :neutral
  :missing(_) or :gave_up          => :permerror
}
