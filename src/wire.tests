import ./model { Terms }
import ./samples

// The record as it's saved, or none if it gets 400 `bad_record`.
fn saved_as(record: Str) -> Text? {
  list = entries(record) catch e {
    expect e.status == 400 and e.client_code() == "bad_record"
    return none
  }

  policy.format(list)
}

// A modifier takes any value, so it would swallow whatever was run together with it.
fn written(terms: Terms, is_quoted: Bool) -> Text {
  record = "v=spf1 {model.text_of(terms, 0)} note=x"
  if is_quoted { "\"{record}\" \" -all\"" } else { "{record} -all" }
}

test "a character that isn't printable ASCII is refused, unless it's a tab or line break at an end" (
  terms: Terms,
  is_quoted: Bool,
  drawn: Char,
) {
  record = written(terms, is_quoted)
  whole = policy.format(sent.read_record(written(terms, false)))
  expect saved_as(record) == whole

  for stray in [drawn, '\t', '\n', '\r', '\u{b}', '\u{c}', '\u{7f}', '\u{a0}', '\u{feff}'] {
    if stray is ' '..='~' { continue }
    for at in 0..=record.size {
      is_ignored = (at == 0 or at == record.size) and stray is '\t' | '\n' | '\r'
      expect saved_as("{record[..at]}{stray}{record[at..]}")
        == if is_ignored { whole } else { none }
    }
  }
}

test "records on separate lines never become one" (first: Terms, second: Terms) {
  is_quoted = each(true, false)
  gap = each("\n", "\r\n", " \n ", "\r")
  expect saved_as(written(first, is_quoted) + gap + written(second, is_quoted)) is none
}

test "a record is refused just if a name in it is one that receivers reject" {
  (before, after) = each(
    ("include:", ""),
    ("-all ~Include:", ""),
    ("a:", ""),
    ("?a:", "/24"),
    ("mx:", "//64 -all"),
    ("redirect=", ""),
    ("redirect=", " -all"),
  )
  for (name, is_accepted) in samples.names() {
    expect (saved_as("v=spf1 {before}{name}{after}") is not none) == is_accepted
  }
}

type Modifier = exp | upper_exp | empty_exp | longer_name | exp_as_value | not_a_modifier

table text_of(modifier: Modifier) -> Str {
  :exp            => "exp=why.test"
  :upper_exp      => "EXP=why.test"
  :empty_exp      => "eXp="
  :longer_name    => "exp2=192.0.2.1"
  :exp_as_value   => "note=exp=x"
  :not_a_modifier => "-all"
}

test "a record can have one exp, and any other modifier as often as it likes" (
  terms: List<Modifier>,
) {
  record = "v=spf1 {terms.map(text_of).join(" ")}"
  is_accepted = terms.count(term => term is :exp | :upper_exp | :empty_exp) <= 1
  expect (saved_as(record) is not none) == is_accepted

  // Quoted pieces can split a term anywhere.
  pieces = record.chars.map(each => "\"{each}\"").join(" ")
  expect saved_as(pieces) == saved_as(record)
}
