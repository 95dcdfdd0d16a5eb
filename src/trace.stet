// Follows a domain's list for one address as a receiver would, and explains the verdict.
import addr { Addr }
import json { Json }
import ./host_terms
import ./lookups { Zone }
import ./policy { Domain, Entry }
import ./receiver { Budget, End, Outcome, lookup_limit, reading }

// One entry that was tried. An include or a redirect comes before the steps of its list, which are
// one deeper.
pub data Step {
  domain: Text,
  depth: Int,
  entry: Text,
  lookup: Int?,  // Its place among the lookups, from 1, if it makes one.
  outcome: StepOutcome,
  host: Text? = none,  // The one that matched an `a` or an `mx`, for the reason to name.
}

pub type StepOutcome = matched | no_match | error
pub Step is Json { skip host }

spec data Tried {
  domain: List<u8>,
  depth: Int,
  entry: List<u8>,
  lookup: Int?,
  outcome: StepOutcome,
}

spec fn as_tried(steps: [Step]) -> [Tried] {
  steps.map(step => Tried {
    domain: step.domain,
    depth: step.depth,
    entry: step.entry,
    lookup: step.lookup,
    outcome: step.outcome,
  })
}

// The entries that a receiver tries, in order. Each one's outcome is how it would read by itself.
spec fn tried(
  zone: Zone,
  domain: Text,
  entries: [Entry],
  address: Addr,
  budget: Int,
  depth: Int,
) -> [Tried] {
  decreases (max(budget, 0), entries.size)

  entry = entries.first() else return []
  found = reading(zone, domain, [entry], address, budget)
  first = Tried {
    domain,
    depth,
    entry: policy.spelling(entry),
    lookup: if entry.target is :block(_) { none } else { 11 - budget },
    outcome: match found.end {
      :matched(_) => :matched
      :unmatched => :no_match
      :missing(_) | :gave_up => :error
    },
  }

  inside: [Tried] = if entry.target is :include(name) | :redirect(name)
      and budget > 0
      and zone.lists.get(name) is some(list) {
    tried(zone, name, list, address, budget - 1, depth + 1)
  } else {
    []
  }

  if found.end is not :unmatched { return [first] + inside }
  [first] + inside + tried(zone, domain, entries[1..], address, budget - found.lookups, depth)
}

pub data Trace { outcome: Outcome, steps: List<Step>, reason: Text }

pub fn trace(zone: Zone, domain: Domain, address: Addr) -> Trace {
  require zone.lists.has(domain)
  claim result.outcome.equals(reading(zone, domain, zone.lists[domain], address, 10))
  claim as_tried(result.steps) == tried(zone, domain, zone.lists[domain], address, 10, 0)

  var steps = List<Step>()
  outcome = follow(zone, domain, zone.lists[domain], address, lookup_limit, 0, edit steps)
  Trace { reason: reason(domain, outcome.end, steps), outcome, steps }
}

fn follow(
  zone: Zone,
  domain: Text,
  entries: [Entry],
  address: Addr,
  budget: Budget,
  depth: Int,
  edit steps: List<Step>,
) -> Outcome {
  decreases budget
  claim terminates
  claim result.equals(reading(zone, domain, entries, address, budget))
  claim as_tried(steps)
    == as_tried(old steps) + tried(zone, domain, entries, address, budget, depth)

  var used = 0
  for at, entry in entries {
    invariant reading(zone, domain, entries, address, budget)
      == reading(zone, domain, entries[at..], address, budget - used).after(used)
    invariant as_tried(old steps) + tried(zone, domain, entries, address, budget, depth)
      == as_tried(steps) + tried(zone, domain, entries[at..], address, budget - used, depth)

    place = steps.size
    steps.push(Step { domain, depth, entry: entry.term(), lookup: none, outcome: :no_match })
    end: End = match entry.target {
      :block(block) => if block.contains(address) { :matched(entry.qualifier) } else { :unmatched }
      :include(name) | :redirect(name) => {
        used += 1
        steps[place].lookup = lookup_limit - budget + used
        if used > budget {
          :gave_up
        } else if zone.lists.get(name) is some(list) {
          // allow(deep-input): each level takes one lookup of the budget.
          inner = follow(zone, name, list, address, budget - used, depth + 1, edit steps)
          used += inner.lookups
          receiver.end_of(entry, inner.end)
        } else {
          :missing(:list(name))
        }
      }
      :host(term) => {
        used += 1
        steps[place].lookup = lookup_limit - budget + used
        if used > budget {
          :gave_up
        } else {
          found = host_terms.answer(zone, domain, entry.qualifier, term, address)
          steps[place].host = found.host
          found.end
        }
      }
    }

    if end is not :unmatched {
      steps[place].outcome = if end is :matched(_) { :matched } else { :error }
      return Outcome { end, lookups: used }
    }
  }

  Outcome { end: :unmatched, lookups: used }
}

// The steps that led to the verdict: one in the domain's own list, and one in each list below it.
fn deciding_steps(steps: [Step]) -> List<Step> {
  var path = List<Step>()
  for step in steps {
    if step.depth == path.size and step.outcome != :no_match { path.push(step) }
  }

  path
}

fn reason(domain: Str, end: End, steps: [Step]) -> Text {
  path = deciding_steps(steps)
  route = path.map(step => "{step.entry} in {step.domain}").join(", then ")
  match end {
    :unmatched => "No entry of {domain} matches the address."
    :matched(_) if path.last()?.host is some(name) =>
      "The address matches {route}, by the host {name}."
    :matched(_) => "The address matches {route}."
    :missing(:list(name)) => "No list is loaded for {name}, which is reached by {route}."
    :missing(:a(name) | :mx(name)) => "No host is loaded for {name}, which is reached by {route}."
    :gave_up => {
      limit = "Receivers give up after {lookup_limit} lookups"
      if repeated_domain(path) is some(name) { return "{limit}, and {name} includes itself." }
      "{limit}, and another is needed for {route}."
    }
  }
}

fn repeated_domain(path: [Step]) -> Text? {
  path.first_where(step => path.count(other => other.domain == step.domain) > 1)?.domain
}
