// The lists and hosts that are loaded, and which of them a list can lead a receiver to.
import json { Json }
import ./host { Host }
import ./policy { Entry, HostTerm }

part proofs/lookups

pub data Zone { lists: Map<Text, List<Entry>> = Map(), hosts: Map<Text, Host> = Map() }

// What a receiver can ask for: a domain's list, a host's addresses, or a host's mail hosts.
pub type Lookup = list(Text) | a(Text) | mx(Text)

pub fn Zone.has(self, lookup: Lookup) -> Bool {
  match lookup {
    :list(domain) => @lists.has(domain)
    :a(name) | :mx(name) => @hosts.has(name)
  }
}

// Both have the same list or host for it, or neither has one.
pub spec fn agree_on(zone: Zone, other: Zone, lookup: Lookup) -> Bool {
  match lookup {
    :list(domain) => other.lists.get(domain) == zone.lists.get(domain)
    :a(name) | :mx(name) => other.hosts.get(name) == zone.hosts.get(name)
  }
}

pub fn asked_by(domain: Text, entry: Entry) -> Lookup? {
  match entry.target {
    :block(_) => none
    :include(name) | :redirect(name) => :list(name)
    :host(term) => host_lookup(domain, term)
  }
}

pub fn host_lookup(domain: Text, term: HostTerm) -> Lookup {
  name: Text = term.name else domain
  if term.is_mx { :mx(name) } else { :a(name) }
}

// An entry that asks for this comes before any `all`.
pub spec fn refers_to(domain: Text, entries: [Entry], lookup: Lookup) -> Bool {
  entry = entries.first() else return false
  if entry.target is :block(block) and block.is_all() { return false }
  asked_by(domain, entry) == lookup or refers_to(domain, entries[1..], lookup)
}

pub spec fn stays_inside(domain: Text, entries: [Entry], is_inside: fn(Lookup) -> Bool) -> Bool {
  every lookup: Lookup {
    if refers_to(domain, entries, lookup) { is_inside(lookup) }
  }
}

// The answer to `lookup` may have a receiver ask for `next`.
pub spec fn leads_to(zone: Zone, lookup: Lookup, next: Lookup) -> Bool {
  match lookup {
    :list(domain) => zone.lists.get(domain) is some(list) and refers_to(domain, list, next)
    :a(_) => false
    :mx(name) => zone.hosts.get(name) is some(found)
      and any mail_host in found.mx { next == :a(mail_host) }
  }
}

// Nothing leads out of this group of lookups.
pub spec fn is_closed(zone: Zone, is_inside: fn(Lookup) -> Bool) -> Bool {
  every lookup: Lookup, next: Lookup {
    if is_inside(lookup) and leads_to(zone, lookup, next) { is_inside(next) }
  }
}

// What the domain's entries themselves may ask for.
pub fn made_by(domain: Text, entries: [Entry]) -> Set<Lookup> {
  claim every lookup: Lookup { result.has(lookup) == refers_to(domain, entries, lookup) }

  var found = Set<Lookup>()
  for at, entry in entries {
    invariant every lookup: Lookup {
      refers_to(domain, entries, lookup)
        == (found.has(lookup) or refers_to(domain, entries[at..], lookup))
    }

    if entry.target is :block(block) and block.is_all() { break }
    if asked_by(domain, entry) is some(lookup) { found.add(lookup) }
  }

  found
}

fn following(zone: Zone, lookup: Lookup) -> Set<Lookup> {
  claim every next: Lookup { result.has(next) == leads_to(zone, lookup, next) }

  match lookup {
    :list(domain) if zone.lists.get(domain) is some(list) => made_by(domain, list)
    :mx(name) if zone.hosts.get(name) is some(found) =>
      Set.of(found.mx.map(mail_host => Lookup.a(mail_host)))
    else => Set()
  }
}

// Follows `found` to any depth. The result has those too, and any that aren't loaded.
pub fn reachable(zone: Zone, take found: Set<Lookup>) -> Set<Lookup> {
  claim terminates
  claim every lookup in old found { result.has(lookup) }
  claim is_closed(zone, lookup => result.has(lookup))

  var waiting = found.keys()
  while waiting.pop() is some(current) {
    decreases waiting.size + count_outside(all_loaded(zone), found)
    invariant every lookup in old found { found.has(lookup) }
    invariant every lookup: Lookup, next: Lookup {
      if found.has(lookup) and not waiting.has(lookup) and leads_to(zone, lookup, next) {
        found.has(next)
      }
    }

    others = following(zone, current)
    spec left = waiting.size + count_outside(all_loaded(zone), found)
    for other in others {
      invariant waiting.size + count_outside(all_loaded(zone), found) <= left
      invariant every lookup in old found { found.has(lookup) }
      invariant every lookup in others { _rest.has(lookup) or found.has(lookup) }
      invariant every lookup: Lookup, next: Lookup {
        if found.has(lookup)
            and not waiting.has(lookup)
            and lookup != current
            and leads_to(zone, lookup, next) {
          found.has(next)
        }
      }

      if not found.has(other) {
        spec before = found
        found.add(other)
        proof fewer_are_outside(all_loaded(zone), before, found, other)
        if zone.has(other) { waiting.push(other) }
      }
    }
  }

  found
}

// Some lists and some hosts, each sorted and without repeats.
pub data Names { lists: List<Text>, hosts: List<Text> }

pub spec fn Names.has(self, lookup: Lookup) -> Bool {
  match lookup {
    :list(domain) => @lists.has(domain)
    :a(name) | :mx(name) => @hosts.has(name)
  }
}

pub fn Names.of(asked: [Lookup]) -> Names {
  claim every lookup in asked { result.has(lookup) }

  var lists = Set<Text>(), hosts = Set<Text>()
  for at, lookup in asked {
    invariant every i in 0..at {
      match asked[i] {
        :list(domain) => lists.has(domain)
        :a(name) | :mx(name) => hosts.has(name)
      }
    }

    match lookup {
      :list(domain) => lists.add(domain)
      :a(name) | :mx(name) => hosts.add(name)
    }
  }

  Names { lists: lists.keys().sorted(), hosts: hosts.keys().sorted() }
}

// The lists and the hosts that some entries lead to, and that aren't loaded.
pub data Missing is Json { missing: List<Text>, missing_hosts: List<Text> }

pub fn missing(zone: Zone, domain: Text, entries: [Entry]) -> Missing {
  reached = reachable(zone, made_by(domain, entries))
  names = Names.of(reached.keys().filter(lookup => not zone.has(lookup)))
  Missing { missing: names.lists, missing_hosts: names.hosts }
}

pub spec fn is_edit(before: Zone, after: Zone, edited: Text, entries: [Entry]) -> Bool {
  after.lists.get(edited) is some(list)
    and list == entries
    and differ_only_at_list(before, after, edited)
}

pub spec fn differ_only_at_list(before: Zone, after: Zone, changed: Text) -> Bool {
  (every domain: Text {
    domain == changed or after.lists.get(domain) == before.lists.get(domain)
  }) and every name: Text { after.hosts.get(name) == before.hosts.get(name) }
}

pub spec fn is_host_edit(before: Zone, after: Zone, edited: Text, new: Host) -> Bool {
  after.hosts.get(edited) is some(found)
    and found == new
    and differ_only_at_host(before, after, edited)
}

pub spec fn differ_only_at_host(before: Zone, after: Zone, changed: Text) -> Bool {
  (every name: Text {
    name == changed or after.hosts.get(name) == before.hosts.get(name)
  }) and every domain: Text { after.lists.get(domain) == before.lists.get(domain) }
}
