// Shortens a list by writing out terms that need lookups, until the rest fit the limit.
import addr { Addr }
import ./addresses { Block, is_between }
import ./lookups { Lookup, Names, Zone, agree_on }
import ./merge
import ./policy { Entry, Target, has_no_redirect, is_in_order }
import ./receiver { are_equivalent, counting_limit, lookup_limit, reading }
import ./work { Effort, TooMuchWork }
import ./write_out { Part, Unwritable, can_replace }

part proofs/shorten

// A domain that others include may want to leave them some lookups.
pub type Allowance = Int where 0 <= it <= lookup_limit

// Each list that's copied can go stale, so it's best to copy few, unless that's too long to
// publish.
pub type Aim = fewest_copies | shortest_text

// `copied` names the lists and hosts that the written-out entries were made from.
// `unmerged_bytes` is the size that the record had before its blocks were merged.
pub data Shortened {
  entries: List<Entry>,
  written_out: List<Entry>,
  copied: Names,
  unmerged_bytes: Size,
}

// A receiver, with its limit, ends where it would on the original with no limit.
pub spec fn keeps_verdicts(zone: Zone, domain: Text, short: [Entry], original: [Entry]) -> Bool {
  every address: Addr {
    every limit: Int {
      unlimited = reading(zone, domain, original, address, limit).end
      if unlimited is not :gave_up or limit >= original.size * counting_limit {
        reading(zone, domain, short, address, 10).end == unlimited
      }
    }
  }
}

// No sender gets an error, or needs more lookups than were asked for.
pub spec fn fits(zone: Zone, domain: Text, short: [Entry], allowance: Int) -> Bool {
  every address: Addr {
    found = reading(zone, domain, short, address, 10)
    found.end is :matched(_) | :unmatched and found.lookups <= allowance
  }
}

// It stays right until a list or a host that it copied changes, whatever else is loaded, edited or
// deleted.
pub spec fn depends_only_on(
  copied: Names,
  zone: Zone,
  domain: Text,
  short: [Entry],
  original: [Entry],
) -> Bool {
  every later: Zone {
    if are_unchanged(copied, zone, later) { is_faithful(later, domain, short, original) }
  }
}

pub spec fn are_unchanged(names: Names, zone: Zone, later: Zone) -> Bool {
  every lookup: Lookup {
    if names.has(lookup) { agree_on(zone, later, lookup) }
  }
}

// Wherever a receiver finishes the original, it ends the same way on `short`, and no later.
pub spec fn is_faithful(zone: Zone, domain: Text, short: [Entry], original: [Entry]) -> Bool {
  every address: Addr {
    every limit: Int { keeps_up(zone, domain, short, original, address, limit) }
  }
}

spec fn keeps_up(
  zone: Zone,
  domain: Text,
  short: [Entry],
  original: [Entry],
  address: Addr,
  limit: Int,
) -> Bool {
  found = reading(zone, domain, short, address, limit)
  expected = reading(zone, domain, original, address, limit)
  limit < 0
    or expected.end is :gave_up
    or (found.end == expected.end and found.lookups <= expected.lookups)
}

pub fn shorten(
  zone: Zone,
  domain: Text,
  original: [Entry],
  allowance: Allowance,
  edit effort: Effort,
  aim: Aim = :fewest_copies,
) -> Shortened fails Unwritable | TooMuchWork {
  claim if succeeds { keeps_verdicts(zone, domain, result.entries, original) }
  claim if succeeds { fits(zone, domain, result.entries, allowance) }
  claim if succeeds {
    depends_only_on(result.copied, zone, domain, result.entries, original)
  }

  // A redirect that's kept is still last, where its record will have it.
  claim if succeeds and is_in_order(original) { is_in_order(result.entries) }

  // It comes to an end, and unless the effort runs out, only refuses a list for a true reason.
  claim terminates
  claim if fails Unwritable(why) {
    any entry in policy.tried(original) { why.is_true_of(zone, domain, entry) }
  }

  entries = policy.tried(original)
  var parts = List<Part>()
  for at, entry in entries {
    invariant parts.size == at
    invariant every i in 0..at {
      parts[i].entry == entries[i] and parts[i].is_sound(zone, domain)
    }

    parts.push(write_out.part_for(zone, domain, entry, edit effort))
  }

  costs = choose(parts, allowance, aim)
  var joined = List<Entry>(), written_out = List<Entry>()
  for at, part in parts {
    // What's joined so far does the job of the entries so far, for what their parts cost.
    invariant can_replace(
      zone,
      domain,
      joined,
      costs[..at].sum(),
      entries[..at],
      at * counting_limit,
    )

    invariant if is_in_order(entries) {
      is_in_order(joined) and (at == parts.size or has_no_redirect(joined))
    }

    // This is why `sources` can leave out the lists that aren't loaded.
    invariant every entry in written_out {
      entry.target is not :block(_) and has_no_error(zone, domain, entry)
    }

    invariant every later: Zone {
      if (every entry in written_out { reads_alike(zone, later, domain, entry) }) {
        is_faithful(later, domain, joined, entries[..at])
      }
    }

    is_kept = costs[at] == part.lookups
    if not is_kept { written_out.push(part.entry) }
    piece: List<Entry> = if is_kept { [part.entry] } else { part.written }
    proof joins(
      zone,
      domain,
      joined,
      costs[..at].sum(),
      entries[..at],
      at * counting_limit,
      piece,
      costs[at],
      part.entry,
    )
    proof extends_faithfully(zone, domain, joined, entries[..at], piece, part)
    joined.append(piece)
  }

  // A merged block can be the same as one with another qualifier.
  unmerged = without_repeats(joined)
  short = without_repeats(merge.merged(unmerged))
  prove every address: Addr {
    reading(zone, domain, original, address, entries.size * counting_limit)
      == reading(zone, domain, entries, address, entries.size * counting_limit)
  } by {
    ends_at_all(zone, domain, original, address, entries.size * counting_limit)
  }

  proof holds_at_any_limit(
    zone,
    domain,
    short,
    costs.sum(),
    original,
    entries.size * counting_limit,
  )
  copied = sources(zone, domain, written_out)
  prove every later: Zone {
    if are_unchanged(copied, zone, later) { is_faithful(later, domain, short, original) }
  }

  Shortened { entries: short, written_out, copied, unmerged_bytes: policy.format(unmerged).size }
}

// Other lists may include the domain, and so may the ones that it kept. Publishing its shortened
// list changes no verdict that any of them could reach, and costs none of them a lookup.
pub proof fn publishing_is_harmless(
  zone: Zone,
  published: Zone,
  domain: Text,
  short: [Entry],
  asked: Text,
  entries: [Entry],
  address: Addr,
  limit: Int,
) {
  require zone.lists.get(domain) is some(original) and is_faithful(zone, domain, short, original)
  require lookups.is_edit(zone, published, domain, short)
  decreases (max(limit, 0), entries.size)
  claim if limit >= 0 and reading(zone, asked, entries, address, limit).end is not :gave_up {
    found = reading(published, asked, entries, address, limit)
    expected = reading(zone, asked, entries, address, limit)
    found.end == expected.end and found.lookups <= expected.lookups
  }

  entry = entries.first() else return
  if limit > 0 and entry.target is :host(term) {
    receiver.host_only_inside(
      zone,
      published,
      lookup => lookup is not :list(_),
      asked,
      entry.qualifier,
      term,
      address,
    )
    publishing_is_harmless(zone, published, domain, short, asked, entries[1..], address, limit - 1)
    return
  }

  :include(name) | :redirect(name) = entry.target else {
    publishing_is_harmless(zone, published, domain, short, asked, entries[1..], address, limit)
    return
  }

  if limit > 0
      and zone.lists.get(name) is some(before)
      and published.lists.get(name) is some(after) {
    publishing_is_harmless(zone, published, domain, short, name, after, address, limit - 1)
    prove keeps_up(zone, name, after, before, address, limit - 1)

    left = limit - 1 - reading(zone, name, before, address, limit - 1).lookups
    more_left = limit - 1 - reading(published, name, after, address, limit - 1).lookups
    publishing_is_harmless(zone, published, domain, short, asked, entries[1..], address, left)
    receiver.enough_is_enough(published, asked, entries[1..], address, left, more_left)
  }
}

// Returns what each part will cost: its lookups if it's kept, or 0 if it's written out. While they
// cost too much, this takes the term that saves the most. Once several would be enough, it takes
// the one with the fewest blocks.
fn choose(parts: [Part], allowance: Allowance, aim: Aim) -> List<Size> {
  claim never panics except [prelude.Slice.sum, worth_keeping]
  claim result.size == parts.size and result.sum() <= allowance
  claim every i in 0..parts.size { result[i] == 0 or result[i] == parts[i].lookups }
  claim if aim == :fewest_copies and parts.sum(part => part.lookups) <= allowance {
    result == parts.map(part => part.lookups)
  }

  var costs: List<Size> = parts.map(part => part.lookups)
  if aim == :shortest_text {
    kept = worth_keeping(parts, allowance)
    costs = parts.map(part => if kept.has(part.entry.target) { part.lookups } else { 0 })
  }

  // A record can have 30,000 terms. So those that aren't enough by themselves are taken first, in
  // the order that the search below would take them one by one.
  var over = costs.sum(cost => Int(cost)) - allowance
  order = List.filled_by(parts.size, i => (-costs[i], parts[i].written.size, i)).sorted()
  for (_, _, i) in order {
    if costs[i] >= over { break }
    over -= costs[i]
    costs[i] = 0
  }

  loop {
    decreases costs.sum()

    excess = costs.sum(cost => Int(cost)) - allowance
    if excess <= 0 { return costs }

    merits = List.filled_by(parts.size, i => (min(costs[i], excess), -parts[i].written.size))
    costs[merits.find_max_by(merit => merit) else panic("something has the lookups")] = 0
  }
}

// Some terms, what it costs to keep every repeat of them, and how much text that saves.
data Keeping { targets: List<Target> = [], lookups: Int = 0, saved_bytes: Int = 0 }

// The terms that save the most text within the allowance. Blocks that two of them share are
// counted for both.
fn worth_keeping(parts: [Part], allowance: Allowance) -> List<Target> {
  var terms = Map<Target, Keeping>()
  for part in parts {
    if part.lookups == 0 { continue }

    // However often a term is repeated, its blocks are written once.
    edit keeping = terms.get_or_insert_by(part.entry.target, () => Keeping {
      targets: [part.entry.target],
      saved_bytes: bytes_of(part.written),
    })

    keeping.lookups += part.lookups
    keeping.saved_bytes -= bytes_of([part.entry])
  }

  // The best so far for each number of lookups.
  var best = List.filled(allowance + 1, Keeping {})
  for _, keeping in terms {
    for lookups in reverse keeping.lookups..=allowance {
      rest = best[lookups - keeping.lookups]
      saved_bytes = rest.saved_bytes + keeping.saved_bytes
      if saved_bytes > best[lookups].saved_bytes {
        best[lookups] = Keeping { targets: rest.targets + keeping.targets, lookups, saved_bytes }
      }
    }
  }

  best[allowance].targets
}

fn bytes_of(entries: [Entry]) -> Int { entries.sum(entry => entry.term().size + 1) }

// Suppliers often share lists. A block that came earlier has already decided all of its addresses.
fn without_repeats(entries: [Entry]) -> List<Entry> {
  claim are_equivalent(result, entries)
  claim if is_in_order(entries) { is_in_order(result) }

  var kept = List<Entry>(), seen = Set<Block>()
  for at, entry in entries {
    invariant are_equivalent(kept, entries[..at])
    invariant if is_in_order(entries) {
      is_in_order(kept) and (at == entries.size or has_no_redirect(kept))
    }

    invariant every block in seen { decides(kept, block) }

    proof appends(kept, entry)
    proof appends(entries[..at], entry)
    prove entries[..at + 1] == entries[..at] + [entry]
    if entry.target is :block(block) {
      if seen.has(block) { continue }
      seen.add(block)
    }

    kept.push(entry)
  }

  kept
}

// What isn't loaded can be left out, since no address reaches it from these terms.
fn sources(zone: Zone, domain: Text, written_out: [Entry]) -> Names {
  proved require every entry in written_out {
    entry.target is not :block(_) and has_no_error(zone, domain, entry)
  }

  claim every later: Zone {
    if are_unchanged(result, zone, later) {
      every entry in written_out { reads_alike(zone, later, domain, entry) }
    }
  }

  reached = lookups.reachable(zone, lookups.made_by(domain, written_out))
  copied = Names.of(reached.keys().filter(lookup => zone.has(lookup)))
  prove every later: Zone {
    every i in 0..written_out.size {
      if are_unchanged(copied, zone, later) { reads_alike(zone, later, domain, written_out[i]) }
    }
  } by {
    refers_to_each(domain, written_out, i)
    depends_on_reached(zone, later, reached, domain, written_out[i])
  }

  copied
}
