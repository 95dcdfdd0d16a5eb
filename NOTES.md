# Notes

## Rules that must always hold
1. My address gets the verdict that a receiver would give: entries are tried in order, and the first
   match decides. A `redirect` is tried last, and its target's verdict becomes mine.
2. Lookups are counted exactly. Every `include`, `a`, `mx` and `redirect` that's reached costs one, even
   a repeat, and the eleventh is an error.
3. The warning for an edit to a list or a host names every domain that it pushes over the limit, and no
   other, or else is null. Other domains' lists that lead to mine never keep my edit from being saved,
   however the service is started.
4. My shortened list fits the limit, and gives every address the verdict that my original would give
   with no limit.
5. My shortened list is marked stale once any list or host that it copied has changed, and stays so.
   No other host makes it stale.
6. Only staff change lists and hosts, and no other customer sees or deletes my shortened lists.
7. Once my shortened list is published, shortening or refreshing it follows my suppliers' current
   lists, whoever asks and whoever made it.
8. `broken` names every domain whose senders an edit or deletion newly sends to a list or a host that
   isn't loaded, and no other, or else is null.
9. Only the current `ADMIN_TOKEN` signs in as the admin.
10. Merging never makes my record longer.
11. A merged block has just the addresses of its parts.
12. Once staff load my list with `publish` false, no shortening or refresh starts from an earlier
    original, unless a later load publishes it again.
13. Lists, hosts and shortened lists that are already saved still open, keep their answers and can be
    replaced or deleted, even those that would now be refused.

## Other rules
### Settled by the owner
- Lists are written as SPF records (RFC 7208), and receivers allow ten lookups, as they do there.
- An edit that pushes someone over the limit or breaks them is saved, with a warning, since the service
  holds copies of what domains have already published.
- An edit whose own record leads to over 16 MiB of lists, or of hosts, gets 422 `too_large`.
- A list isn't shortened around an include that has an error, even if that include could be kept, or
  earlier entries keep every address from reaching it.
- A warning reads up to 16 MiB of lists, which is 30,000 to 55,000 ordinary customers, and lists that are
  built to be slow can use up its effort or its time. It's then null, and doesn't say whose lists were at
  fault. A supplier with 30,000 ordinary customers gets its warnings.
- Anyone who's signed in may read and test any list, since they're public in DNS. No domain is tied to
  an account, so a warning names domains.
- Publishing a shortened list doesn't make it stale. The domain's own list is one that it copied, but
  doesn't count as changed if its only change was to become the shortened one, with `publish` true.
- A load with `publish` false leaves the domain with no original, even if its record is the one that's
  loaded. Dropping an original is a change to the list. A list that's changed with false makes every
  shortened list that copied it stale, even one with that very record.
- A shortened list isn't stale when an include that it kept grows. It can still be pushed over the
  limit. Its `usage` shows that, and an edit's warning names the domain if it has been published.
- Ids come from one counter, so customers can learn how many shortened lists others have made.
- Accounts can't be listed, removed or demoted. A new token ends the last one, and any staff member can
  add staff.
- Customers have no rate limit. Replies to writes that have an `idempotency-key` are kept for a day, and
  don't count toward the 1,000 shortened lists.
- A host has up to 500 addresses, none IPv4-mapped, and up to 10 mail hosts. Both are saved sorted,
  without repeats, and loading an equal host isn't a change. A name's host and its list are separate.
- An `a` or an `mx` is one step and one lookup, however many mail hosts there are. If its host, or for
  `mx` any of that one's mail hosts, isn't loaded, every sender who reaches it gets `permerror`. A loaded
  host with no addresses just doesn't match.
- In `include`, `a`, `mx` and `redirect`, a name's last label has only letters, digits and hyphens, isn't
  all digits, and doesn't begin or end with a hyphen. Otherwise the record gets 400 `bad_record`, as it
  does for a second `exp`, in either letter case. Such a name among a host's mail hosts gets 400
  `bad_host`. A name in a path needn't meet this.
- A `redirect` is saved last, and is ignored if the list has `all`. A second one, or a qualifier on one,
  gets 400. Missing targets, loops, counts and warnings work as for includes.
- What's said here of shortening an include goes for `a`, `mx` and `redirect` too. An ignored redirect is
  dropped. A shortened list copies the hosts that its written-out terms lead to at any depth, which for
  `mx` means the named host and its mail hosts. Terms that it kept copy nothing.
- Shortening and refreshing merge `ip4` and `ip6` blocks that have the same qualifier, even if no term is
  written out: two halves become their whole, and a block inside another goes into that one. A merged
  block stands where the first of its parts stood. The limit of 60,000 bytes applies to the merged record.
- A block may not move ahead of a kept term, even one with the same qualifier, because of rule 4.
- Where a shortening or a refresh would get `too_long` and `max_lookups` 0 would succeed, it gives that
  record, and keeps the `max_lookups` that was asked for.

### The rest
- An include matches only the addresses that its list passes. An address that nothing matches is neutral.
- An include of a list that isn't loaded costs a lookup, and is a `permerror` for the addresses that
  reach it. Later includes aren't reached, so a count can rise once it's loaded.
- Lists and hosts may be loaded in any order, and may be deleted while others name them. Lists may loop.
- A host's addresses are sorted by number, with IPv4 first. Repeats count toward its limits as they're sent.
- An `a` or an `mx` is saved without `/32` or `//128`, and with a name only if it was written with one.
- If several mail hosts match, or several are missing, a reason names the first in sorted order.
- A modifier is a name, `=` and any value, where the name is a letter and then letters, digits, `-`, `_` or
  `.`. One with a qualifier gets 400.
- A bad name gets 400 even after `all`. An `a` or an `mx` with no name is accepted in any domain's list.
- A saved list that has a bad name can still be shortened. If the name is kept, that record can't be loaded.
- Spaces, tabs, line feeds and carriage returns at a record's ends are ignored. In what's left, quoted or
  not, anything but printable ASCII and plain spaces gets 400 `bad_record`.
- A record in quoted pieces gets 400 if it has anything but spaces around them, or nothing between two.
  A backslash escapes nothing.
- Domains and records are saved in one spelling. Loading an equal list again isn't a change, but
  editing a list and putting it back is.
- ::ffff:192.0.2.1 is checked and counted as 192.0.2.1. Shortening also keeps what a list says of such
  addresses as IPv6, so it may write out or refuse an include for their sake alone.
- A count is null if it's over 1,000, as on a loop. In a warning, it's null over 30.
- A warning leaves out domains that were already over the limit.
- `broken` has the names, sorted, of the domains for which no sender's check ended at a list or a host
  that isn't loaded before the change, and some sender's does after it. A check that gives up at the
  eleventh lookup doesn't count. An edited domain can be named, even on its first load, but one whose list
  is deleted never is.
- Shortening writes out the include that saves the most lookups, until the rest fit. If several would
  each be enough, it takes the one with the fewest address blocks. A list that fits keeps its includes,
  judged by the sum of what each can cost.
- If that record would be too long, it keeps the includes that save the most text instead, judged
  without regard to blocks that they share or that merge. If that's too long as well, it writes out every
  term, as README.md says.
- If the first record only fits once it's merged, and is still longer than the second is unmerged, the
  second is used, because of rule 10.
- Shortening drops entries after `all`, and repeated blocks whatever their qualifiers, both before and
  after merging.
- Because of rule 4, blocks aren't merged if that would move an address ahead of a kept `include`, `a` or
  `mx` that it reaches, or of a block that gives it another verdict. Where one merge rules out another,
  the earlier entry grows first.
- A redirect is written out as the blocks that get each of its target's verdicts, and then the `all` that
  its target ends in, if there is one.
- Shortening gets 409 if a term can reach a list or a host that isn't loaded (`missing_list`,
  `missing_host`), or if it loops or needs over 1,000 lookups by itself (`endless_include`).
- A shortened list is only a proposal. The domain's list changes when staff load it.
- Unless `publish` is false, a load that changes a domain's list, or is its first, publishes if the new
  record equals that of one of the domain's saved shortened lists, whoever owns it, and differs from that
  one's original. If several qualify, the latest counts. A `publish` of null gets 400.
- The domain then has that original, even if the shortened list is deleted, until its own list next
  changes or is deleted. A list that was loaded before originals were kept got one by the same test.
  Loading the same record again doesn't bring back an original that was dropped.
- Every shortening and refresh starts from the domain's original if it has one, and otherwise from its
  list. Checks, counts, warnings and other domains' shortenings use the list as loaded.
- A record has at most 60,000 bytes, and an account keeps at most 1,000 shortened lists.
- Each server works on four pages of shortened lists at once, and two for one account. Others wait, and
  get 429 `busy` after 20 s.
- A request gets 422 `too_large`, and saves nothing, if it would read over 16 MiB of lists, or as much
  of hosts, or take more work than trying 500 million entries. An edit only gets it if its new record
  leads to that much text. A deletion or a change to a host never does.
- If `pushed_over` or `broken` is too large to work out, it's null, and the change is saved all the same.
  Each has that much work to itself, so one can be null without the other.
- Each is also null once it has taken 2 s, plus 1 s for every 5,000 lists that it reads, or once its
  request is 20 s old, as after a long wait behind other changes. So a slower or busier server gives null
  sooner, and a preview and its load can differ in that.
