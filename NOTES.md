# Notes

## Rules that must always hold
### Verdicts
1. My address gets the verdict that a receiver would give: entries are tried in order, and the first
   match decides. A `redirect` is tried last, and its target's verdict becomes mine.
2. Lookups are counted exactly. Every `include`, `a`, `mx` and `redirect` that's reached costs one, even
   a repeat, and the eleventh is an error.

### Warnings
3. For a change to a list or a host, `pushed_over` names every domain that it pushes over the limit, and
   `broken` every domain whose senders it newly sends to a list or a host that isn't loaded. Each names no
   other, or else is null.
4. Other domains' lists that lead to mine never keep my edit from being saved, however the service is
   started.

### Shortened lists
5. My shortened list fits the limit, and gives every address the verdict that my original would give
   with no limit.
6. Merging never makes my record longer, and a merged block has just the addresses of its parts.
7. My shortened list is marked stale once any list or host that it copied has changed, and stays so.
   No other host makes it stale.
8. Once my shortened list is published, shortening or refreshing it follows my suppliers' current
   lists, whoever asks and whoever made it.
9. Once staff load my list with `publish` false, no shortening or refresh starts from an earlier
   original, unless a later load publishes it again. Loading the same record again doesn't do that.

### Access and saved data
10. Only staff change lists and hosts, and no other customer sees or deletes my shortened lists.
11. Only the current `ADMIN_TOKEN` signs in as the admin.
12. Lists, hosts and shortened lists that are already saved still open, keep their answers and can be
    replaced or deleted, even those that would now be refused.

## Other rules
These are the ones that neither SPEC.md nor README.md gives.

### Records and names
- Domains and records are saved in one spelling. An `a` or an `mx` is saved without `/32` or `//128`, and
  with a name only if it was written with one. A `redirect` is saved last.
- A record that's refused for what it says gets 400 `bad_record`, with the `term` at fault. That includes
  a second `redirect`, a second `exp` in either letter case, a qualifier on a `redirect` or a modifier,
  and a bad name even after `all`. A bad name among a host's mail hosts gets 400 `bad_host`.
- A name in a path needn't be one that receivers accept, and an `a` or an `mx` with no name is accepted in
  any domain's list.
- A modifier is a name, `=` and any value, where the name is a letter and then letters, digits, `-`, `_` or
  `.`.
- A record in quoted pieces gets 400 if it has anything but spaces around them, or nothing between two.
  A backslash escapes nothing.

### Loading lists and hosts
- Lists and hosts may be loaded in any order, and may be deleted while others name them. Lists may loop.
  A name's host and its list are separate.
- Loading an equal list or host again isn't a change, but editing one and putting it back is.
- A host's addresses can't be IPv4-mapped. They're saved sorted by number, with IPv4 first, and its mail
  hosts are sorted too. Repeats are dropped, but count toward its limits as they're sent.

### Verdicts and counts
- An include matches only the addresses that its list passes. An address that nothing matches is neutral.
- An `include` or a `redirect` of a list that isn't loaded costs a lookup, and is a `permerror` for the
  addresses that reach it. Later terms aren't reached, so a count can rise once it's loaded.
- An `a` or an `mx` is one step and one lookup, however many mail hosts there are. If its host, or for
  `mx` any of that one's mail hosts, isn't loaded, every sender who reaches it gets `permerror`.
- If several mail hosts match, or several are missing, a reason names the first in sorted order.
- ::ffff:192.0.2.1 is checked as 192.0.2.1. Shortening also keeps what a list says of such addresses as
  IPv6, so it may write out or refuse a term for their sake alone.

### Warnings
- `pushed_over` leaves out domains that were already over the limit, and `broken` those where some
  sender's check already ended at a list or a host that isn't loaded. A check that gives up at the
  eleventh lookup doesn't make a domain broken.
- An edited domain can be named, even on its first load, but one whose list is deleted never is.

### Shortening
- Shortening writes out the term that saves the most lookups, until the rest fit. If several would each
  be enough, it takes the one with the fewest blocks. A list that fits keeps its terms, judged by the sum
  of what each can cost.
- If that record would be too long, it keeps the terms that save the most text instead, judged without
  regard to blocks that they share or that merge. It also does so if the first record only fits once it's
  merged, and is still longer than this one is unmerged, because of rule 6. Only if both are too long does
  it write out every term.
- It drops what comes after `all`, even a `redirect`. It drops repeated blocks whatever their qualifiers,
  both before and after merging. Where one merge rules out another, the earlier entry grows first.
- A redirect is written out as the blocks that get each of its target's verdicts, and then the `all` that
  its target ends in, if there is one.
- Shortening gets 409 if a term can reach a list or a host that isn't loaded (`missing_list`,
  `missing_host`), or if it loops or needs over 1,000 lookups by itself (`endless_include`). That's so
  even if the term could be kept, or earlier entries keep every address from reaching it.
- A saved list that has a bad name can still be shortened. If the name is kept, that record can't be loaded.

### Staleness and publishing
- An `mx` that's written out copies the named host and its mail hosts. Terms that were kept copy nothing,
  so a shortened list isn't stale when one grows. If that pushes it over the limit, its `usage` shows that,
  and the edit's warning names the domain if the list has been published.
- The domain's own list only counts as unchanged by a publication if that was its one change. So
  publishing a stale list leaves it stale.
- Unless `publish` is false, a load that changes a domain's list, or is its first, publishes if the new
  record equals that of one of the domain's saved shortened lists, whoever owns it, and differs from that
  one's original. If several qualify, the latest counts. A list that was loaded before originals were kept
  has one by the same test.
- A domain keeps its original even if the shortened list is deleted, and loses it if its own list is.
- Only the domain's own shortenings and refreshes start from its original. Checks, counts, warnings and
  other domains' shortenings use the list as it's loaded.

### Accounts
- No domain is tied to an account, since lists are public in DNS. So a warning names domains.
- Accounts can't be listed, removed or demoted.
- Customers have no rate limit, and the replies that are kept for their `idempotency-key`s don't count
  toward their 1,000 shortened lists.
