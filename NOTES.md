# Notes

## Open questions about the spec
- **Which format, and which limit?** The spec names neither. Lists are written as SPF records
  (RFC 7208), and receivers allow ten lookups, as they do there.
- **Are `a`, `mx`, `ptr`, `exists`, `redirect` and macros wanted?** The spec speaks only of addresses
  and includes. A list that has any other term is refused, since skipping one would give wrong
  verdicts and counts.
- **Should an edit that pushes someone over the limit be refused?** It's saved, with a warning, since
  the service holds copies of what domains have already published.
- **Are lists private?** They're public in DNS, so anyone who's signed in may read and test any of
  them. No domain is tied to an account, so a warning names domains.

## Rules that must always hold
1. My address gets the verdict that a receiver would give: entries are tried in order, and the first
   match decides.
2. Lookups are counted exactly. Every include that's reached costs one, even a repeat, and the
   eleventh is an error.
3. An edit's warning names every domain that it pushes over the limit, and no other.
4. My shortened list fits the limit, and gives every address the verdict that my original would give
   with no limit.
5. My shortened list is marked stale once any list that it copied has changed.
6. Only staff change the lists, and no other customer sees or deletes my shortened lists.
