// Which shortened record a caller is offered, and what's saved along with it.
import error
import ./lookups { Names, Zone }
import ./policy { Domain, Entry }
import ./receiver { counting_limit }
import ./shorten { Allowance, Shortened }
import ./storage { Fetched }
import ./wire
import ./work { Effort, TooMuchWork }
import ./write_out { Unwritable }

pub data Proposal {
  domain: Text,
  original: Text,
  record: Text,
  max_lookups: Allowance,
  written_out: List<Text>,
  copied: List<Text>,
  copied_revisions: List<Int>,
  copied_hosts: List<Text>,
  copied_host_revisions: List<Int>,
}

pub fn proposal_for(fetched: Fetched, domain: Domain, max_lookups: Allowance) -> Proposal {
  require fetched.zone.lists.has(domain) and policy.has_redirect_last(fetched.zone.lists[domain])

  // These are about the text that's saved and published, and the names that are watched.
  claim if succeeds {
    short = policy.parse_saved(result.record)
    shorten.keeps_verdicts(fetched.zone, domain, short, fetched.zone.lists[domain])
      and shorten.fits(fetched.zone, domain, short, max_lookups)
      and shorten.depends_only_on(
        Names { lists: result.copied, hosts: result.copied_hosts },
        fetched.zone,
        domain,
        short,
        fetched.zone.lists[domain],
      )
  }

  claim if succeeds {
    result.copied.has(domain)
      and result.copied_revisions.size == result.copied.size
      and every i, name in result.copied {
        fetched.rows.get(name)?.revision == result.copied_revisions[i]
      }
  }

  claim if succeeds {
    result.copied_host_revisions.size == result.copied_hosts.size
      and every i, name in result.copied_hosts {
        fetched.host_revisions.get(name) == result.copied_host_revisions[i]
      }
  }

  // Publishing gives the domain this original, and a refresh uses the other two.
  claim if succeeds {
    result.domain == domain
      and policy.parse_saved(result.original) == fetched.zone.lists[domain]
      and result.max_lookups == max_lookups
  }

  original = fetched.zone.lists[domain]
  found = wire.with_effort(effort => {
    best_record(fetched.zone, domain, original, max_lookups, edit effort) catch Unwritable(why) {
      fail refusal(why)
    }
  })

  var copied = found.copied.lists
  copied.push_unique(domain)
  copied.sort()
  Proposal {
    domain,
    original: policy.format(original),
    record: wire.record_of(found.entries),
    max_lookups,
    written_out: found.written_out.map(entry => entry.term()),
    copied_revisions: copied.map(name => fetched.rows[name].revision),
    copied,
    copied_host_revisions: found.copied.hosts.map(name => fetched.host_revisions[name]),
    copied_hosts: found.copied.hosts,
  }
}

// A record has a limit on its size as well as its lookups. The first of these that's within it
// wins:
// 1. The record that copies the fewest lists.
// 2. The one that keeps the terms which save the most text.
// 3. The one with no lookups.
// There's one exception, since merging mustn't make the record longer: if the first only fits once
// it's merged, the second wins if it's shorter even unmerged. If none is within the limit, the
// result is too long, and the caller has to refuse it.
fn best_record(
  zone: Zone,
  domain: Text,
  original: [Entry],
  allowance: Allowance,
  edit effort: Effort,
) -> Shortened {
  claim if succeeds {
    shorten.keeps_verdicts(zone, domain, result.entries, original)
      and shorten.fits(zone, domain, result.entries, allowance)
      and shorten.depends_only_on(result.copied, zone, domain, result.entries, original)
  }

  claim if succeeds and policy.is_in_order(original) { policy.is_in_order(result.entries) }

  first = shorten.shorten(zone, domain, original, allowance, edit effort, :fewest_copies)
  match fit_of(first) {
    :even_unmerged => first
    :once_merged(bytes) => {
      second = shorten.shorten(
        zone,
        domain,
        original,
        allowance,
        edit effort,
        :shortest_text,
      ) catch TooMuchWork(_) {
        return first
      }

      if second.unmerged_bytes < bytes { second } else { first }
    }
    :too_long => {
      second = shorten.shorten(zone, domain, original, allowance, edit effort, :shortest_text)
      if fit_of(second) is not :too_long or allowance == 0 {
        second
      } else {
        with_no_lookups(zone, domain, original)
      }
    }
  }
}

type Fit = even_unmerged | once_merged(bytes: Size) | too_long

fn fit_of(short: Shortened) -> Fit {
  if short.unmerged_bytes <= wire.max_record_bytes { return :even_unmerged }
  bytes = policy.format(short.entries).size
  if bytes <= wire.max_record_bytes { :once_merged(bytes) } else { :too_long }
}

// A term that's kept can leave gaps that stop the others' blocks from merging. This has the effort
// that a request for no lookups would, so it works whenever that does.
fn with_no_lookups(zone: Zone, domain: Text, original: [Entry]) -> Shortened {
  var effort = work.untimed()
  shorten.shorten(zone, domain, original, 0, edit effort)
}

fn refusal(why: Unwritable) -> error.Error {
  match why {
    :missing(:a(name) | :mx(name)) =>
      wire.naming(error.conflict("a host isn't loaded", code: "missing_host"), "host", name)
    :missing(:list(domain)) => wire.naming(
      error.conflict("an included list isn't loaded", code: "missing_list"),
      "domain",
      domain,
    )
    :endless(domain) => wire.naming(
      error.conflict(
        "an include or a redirect loops, or needs over {counting_limit} lookups",
        code: "endless_include",
      ),
      "domain",
      domain,
    )
  }
}
