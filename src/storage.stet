// Keeps the copies of domains' lists.
import server/db { Tx }
import server/http { Staff }
import ./access
import ./policy { Domain, Entry }

// A list keeps its revision if it's loaded again unchanged.
pub fn save(staff: Staff<Text>, edit tx: Tx, domain: Domain, entries: [Entry]) {
  policies = access.policies_for_staff(staff)
  record = policy.format(entries)
  tx.execute("""
    insert into {policies} (domain, record) values ({domain}, {record})
    on conflict (domain) do update set record = excluded.record, revision = excluded.revision
    where policy.record <> excluded.record
    """)
}

// Fails the transaction with 404 if the domain has no list.
pub fn delete(staff: Staff<Text>, edit tx: Tx, domain: Domain) {
  tx.must_change("delete from {access.policies_for_staff(staff)} where domain = {domain}")
}
