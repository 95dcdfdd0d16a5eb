import ./model { Terms }

// The record as it's saved, or none if it gets 400 `bad_record`.
fn saved_as(sent: Str) -> Text? {
  list = entries(sent) catch e {
    expect e.status == 400 and e.client_code() == "bad_record"
    return none
  }

  policy.format(list)
}

// A modifier takes any value, so it would swallow whatever was run together with it.
fn written(terms: Terms, is_quoted: Bool) -> Text {
  record = "v=spf1 {model.text_of(terms, 0)} note=x"
  if is_quoted { "\"{record}\" \" -all\"" } else { "{record} -all" }
}

test "a character that isn't printable ASCII is refused, unless it's a tab or line break at an end" (
  terms: Terms,
  is_quoted: Bool,
  drawn: Char,
) {
  record = written(terms, is_quoted)
  whole = policy.format(policy.parse(written(terms, false)))
  expect saved_as(record) == whole

  for stray in [drawn, '\t', '\n', '\r', '\u{b}', '\u{c}', '\u{7f}', '\u{a0}', '\u{feff}'] {
    if stray is ' '..='~' { continue }
    for at in 0..=record.size {
      is_ignored = (at == 0 or at == record.size) and stray is '\t' | '\n' | '\r'
      expect saved_as("{record[..at]}{stray}{record[at..]}")
        == if is_ignored { whole } else { none }
    }
  }
}

test "records on separate lines never become one" (first: Terms, second: Terms) {
  is_quoted = each(true, false)
  gap = each("\n", "\r\n", " \n ", "\r")
  expect saved_as(written(first, is_quoted) + gap + written(second, is_quoted)) is none
}
