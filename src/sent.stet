// Reads a record as staff send it, and has every rule that applies only then. A record that's
// already saved is read by policy.parse_saved, which has none of them.
import ./policy { BadRecord, Domain, Entry, Target, is_in_order, spelling, spells }

const padding = ascii_set(" \t\r\n")

// Of several faults, it names a stray character first, then bad quotes, then the earliest term that
// can't be read, and then the earliest that receivers reject.
pub fn read_record(text: Str) -> List<Entry> {
  record = text.trim_chars(padding)
  check_characters(record)
  found = read_terms(unquote(record))
  if found.first_rejected is some(bad) { fail bad }
  found.entries
}

// DNS tools print each of a domain's records on a line of its own, so a line break inside one isn't
// a space.
fn check_characters(record: Str) {
  for term in record.split(' ') {
    if term.bytes.any(byte => byte is not '!'..='~') {
      fail BadRecord { flaw: :bad_character, term }
    }
  }
}

// DNS tools print a record in quoted pieces, which may split it anywhere. Any other is left as it
// is.
fn unquote(record: Str) -> Text {
  parts = record.split('"').list()
  if parts.size % 2 == 0 {
    fail BadRecord { flaw: :bad_quotes, term: "\"{parts[parts.size - 1]}" }
  }

  if not parts[0].is_blank() { return record }

  var joined = ""
  for at in 1..parts.size by 2 {
    (piece, gap) = (parts[at], parts[at + 1])
    is_last = at + 2 == parts.size
    if not gap.is_blank() or (gap.is_empty() and not is_last) {
      fail BadRecord { flaw: :bad_quotes, term: "\"{piece}\"{gap}" }
    }

    joined.add(piece)
  }

  joined
}

// A receiver rejects a whole record for some terms that can be read, even after its `all`.
data Terms { entries: List<Entry>, first_rejected: BadRecord? }

// Drops the modifiers, and puts the redirect last.
fn read_terms(record: Str) -> Terms {
  claim every entries: List<Entry> {
    if spells(record, entries) and is_in_order(entries) { succeeds and result.entries == entries }
  }

  claim if succeeds { is_in_order(result.entries) }

  terms = record.words().list()
  policy.check_version(terms)

  var entries = List<Entry>(), redirect: Entry? = none, rejections = Rejections {}
  entries.reserve(terms.size - 1)
  for at, term in terms[1..] {
    invariant every entry in entries { entry.target is not :redirect(_) }
    invariant every listed: List<Entry> {
      if spells(record, listed) and is_in_order(listed) {
        if redirect is some(last) {
          at == listed.size and entries + [last] == listed
        } else {
          entries == listed[..at]
        }
      }
    }

    if is_dropped(term) {
      rejections.see_modifier(term)
      continue
    }

    entry = policy.parse_entry(term)
    rejections.see_entry(term, entry)
    if entry.target is not :redirect(_) {
      entries.push(entry)
    } else if redirect is none {
      redirect = entry
    } else {
      fail BadRecord { flaw: :bad_redirect, term }
    }
  }

  if redirect is some(last) { entries.push(last) }
  Terms { entries, first_rejected: rejections.first }
}

const modifier_characters =
  ascii_set_where(c => c.is_letter() or c.is_digit() or c is '-' | '_' | '.')

// A modifier is written name=value (RFC 7208, section 4.6.1). Only `redirect` can change a verdict.
fn is_dropped(term: Str) -> Bool {
  claim every entry: Entry {
    if term == spelling(entry) { not result }
  } by {
    policy.only_redirect_has_equals(entry.target)
  }

  (name, value) = term.cut('=')
  value is not none
    and name.get(0) is some(first)
    and first.is_letter()
    and name.bytes.all(byte => modifier_characters.has(byte))
    and not name.equals_no_case_ascii("redirect")
}

// ## What receivers reject

data Rejections { first: BadRecord? = none, has_exp: Bool = false }

fn Rejections.see_modifier(edit self, term: Str) {
  if not term.cut('=').0.equals_no_case_ascii("exp") { return }
  if @has_exp and @first is none { @first = BadRecord { flaw: :second_exp, term } }
  @has_exp = true
}

fn Rejections.see_entry(edit self, term: Str, entry: Entry) {
  if @first is none and name_in(entry.target) is some(name) and not has_valid_last_label(name) {
    @first = BadRecord { flaw: :bad_domain, term }
  }
}

fn name_in(target: Target) -> Domain? {
  match target {
    :block(_) => none
    :include(name) | :redirect(name) => name
    :host(term) => term.name
  }
}

// Receivers reject any other name in a record (RFC 7208, section 7.1). A Domain needn't pass this,
// since a name in a path needn't, and nor need one that's already saved.
pub fn has_valid_last_label(name: Domain) -> Bool {
  label = name.cut_last('.').1 else panic("a domain has a dot")
  not label.has('_')
    and not label.starts_with("-")
    and not label.ends_with("-")
    and not label.bytes.all(byte => byte.is_digit())
}
