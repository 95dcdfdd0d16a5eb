// The routes for shortened lists, each of which belongs to the account that asked for it.
import error
import json { Json }
import sql { Row }
import server/db { Page, Tx }
import server/http { Created, MaybeStaff, SignedIn }
import server/owned
import server/row
import server/row_ids { Id }
import server/verbs { Verbs }
import ./access { Shortenings }
import ./policy { Domain }
import ./receiver { lookup_limit }
import ./shorten { Allowance }
import ./storage { Loaded }
import ./wire
import ./write_out { Unwritable }

pub fn add_routes(edit router: http.Router<Text>) {
  router.change_after("POST /domains/:domain/shortenings", propose, save)
  router.read("GET /shortenings", list)
  router.read("GET /shortenings/:id", show)
  router.change("DELETE /shortenings/:id", delete)
}

data Proposal is Row {
  domain: Text,
  original: Text,
  record: Text,
  max_lookups: Allowance,
  written_out: List<Text>,
}

data Shortening is Json, Row {
  id: Id<Shortenings>,
  domain: Text,
  original: Text,
  record: Text,
  max_lookups: Allowance,
  written_out: List<Text>,
  created_at: Moment,
}

data Wanted is Json { max_lookups: Allowance = lookup_limit }

fn propose(
  _: SignedIn<Text>,
  take _key: http.CallKey,
  request: http.Request,
  domain: Str,
  wanted: Wanted,
) -> Proposal {
  name = wire.domain(domain)
  loaded = db.snapshot(tx => storage.load_one(edit tx, name))
  request.compute(() => proposal_for(loaded, name, wanted.max_lookups))
}

fn proposal_for(loaded: Loaded, domain: Domain, max_lookups: Allowance) -> Proposal {
  original = loaded.zone[domain]
  found = wire.with_effort(effort => {
    shorten.shorten(loaded.zone, original, max_lookups, edit effort) catch Unwritable(why) {
      fail refusal(why)
    }
  })

  Proposal {
    domain,
    original: policy.format(original),
    record: wire.record_of(found.entries),
    max_lookups,
    written_out: found.written_out.map(entry => entry.term()),
  }
}

fn refusal(why: Unwritable) -> error.Error {
  match why {
    :missing(domain) => wire.naming(
      error.conflict("an included list isn't loaded", code: "missing_list"),
      "domain",
      domain,
    )
    :endless(domain) => wire.naming(
      error.conflict(
        "an include loops, or needs over {receiver.counting_limit} lookups",
        code: "endless_include",
      ),
      "domain",
      domain,
    )
  }
}

fn save(caller: SignedIn<Text>, edit tx: Tx, new: Proposal) -> Created<Shortening> {
  Created(row.required(tx.execute_one<Shortening>("""
    insert into {access.own_shortenings(caller)} (domain, original, record, max_lookups, written_out)
    values ({new.domain}, {new.original}, {new.record}, {new.max_lookups}, {new.written_out}::text[])
    returning *
    """)))
}

fn list(user: MaybeStaff<Text>, paging: owned.Wanted<100>) -> Page<Shortening> {
  db.page<Shortening>(access.visible_shortenings(user), "id", paging.page())
}

fn show(user: MaybeStaff<Text>, id: Int) -> Shortening {
  error.found(db.find<Shortening>(access.visible_shortenings(user), id))
}

fn delete(caller: SignedIn<Text>, edit tx: Tx, id: Int) {
  tx.must_change("delete from {access.own_shortenings(caller)} where id = {id}")
}
