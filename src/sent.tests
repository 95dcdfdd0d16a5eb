import ./policy { Flaw, format, parse_saved }

test "a record gets one spelling" {
  expect format(
    read_record(" V=SPF1  +IP4:10.1.2.3/8 ip4:192.0.2.1/32 ~Include:Mail.Example. -ALL")
  ) == "v=spf1 ip4:10.0.0.0/8 ip4:192.0.2.1 ~include:mail.example -all"
  expect format(read_record("v=spf1 ?ip6:2001:DB8:0::/32 ip6:::1/128 ip4:0.0.0.0/0 +all"))
    == "v=spf1 ?ip6:2001:db8::/32 ip6:::1 ip4:0.0.0.0/0 all"
  expect read_record("v=spf1").is_empty()
}

test "a record has to name its version" {
  expect read_record(each("", "v=spf10 -all", "ip4:192.0.2.1")) fails BadRecord {
    flaw: :no_version,
    ..,
  }
}

fn refusal(record: Str) -> BadRecord? {
  _ = read_record(record) catch bad { return bad }
  none
}

test "a malformed term is refused, and named" {
  (term, flaw) = each(
    ("ip4", Flaw.bad_network),
    ("ip4:192.0.2", Flaw.bad_network),
    ("ip4:192.0.2.0/33", Flaw.bad_network),
    ("ip4:::1", Flaw.bad_network),
    ("ip6:192.0.2.1", Flaw.bad_network),
    ("ip6:::/129", Flaw.bad_network),
    ("include:", Flaw.bad_domain),
    ("include:example", Flaw.bad_domain),
    ("include:a..example", Flaw.bad_domain),
    (`include:%{i}.example`, Flaw.bad_domain),
    ("ptr", Flaw.unsupported),
    ("exists:x.example", Flaw.unsupported),
    ("aa", Flaw.unsupported),
    ("a:", Flaw.bad_domain),
    (`a:%{d}.example`, Flaw.bad_domain),
    ("mx:/24", Flaw.bad_domain),
    ("redirect:mail.example", Flaw.unsupported),
    ("redirect=", Flaw.bad_domain),
    (`redirect=%{d}.example`, Flaw.bad_domain),
    ("-redirect=mail.example", Flaw.bad_redirect),
    ("+redirect=mail.example", Flaw.bad_redirect),
    ("all:x", Flaw.unsupported),
    ("--all", Flaw.unsupported),
    ("-exp=why.example", Flaw.unsupported),
    ("=x", Flaw.unsupported),
    ("1x=y", Flaw.unsupported),
    ("exists:x=y.example", Flaw.unsupported),
    ("include:x=y.example", Flaw.bad_domain),
  )
  expect refusal("v=spf1 {term} -all") == BadRecord { flaw, term }
}

test "an a or an mx gets one spelling" {
  expect format(
    read_record("v=spf1 +A/32//128 -Mx:Mail.Example./24//64 ~a//0 ?mx/0 a:a.example/32//1")
  ) == "v=spf1 a -mx:mail.example/24//64 ~a//0 ?mx/0 a:a.example//1"
}

test "a malformed prefix length is refused" {
  lengths = each(
    "/33",
    "//129",
    "/",
    "//",
    "///1",
    "/24/64",
    "/24//",
    "//64/24",
    "/024",
    "/+8",
    "/-0",
    "/24:a.example",
  )
  term = each("a", "mx:a.example") + lengths
  expect refusal("v=spf1 {term}") == BadRecord { flaw: :bad_network, term }
}

test "a record's one redirect is saved last" {
  expect format(read_record("v=spf1 Redirect=Mail.Example. ip4:192.0.2.1 -all"))
    == "v=spf1 ip4:192.0.2.1 -all redirect=mail.example"
  expect refusal("v=spf1 redirect=a.example -all redirect=a.example")
    == BadRecord { flaw: :bad_redirect, term: "redirect=a.example" }
}

test "a modifier is dropped, whatever its value" {
  term = each(`exp=why.%{d}`, "EXP=", "x-1._y=a=b:c/d", "all=x", `note="x"`)
  expect format(read_terms(unquote("v=spf1 {term} ip4:192.0.2.1 {term}")).entries)
    == "v=spf1 ip4:192.0.2.1"
}

test "quoted pieces are joined with nothing added" {
  expect unquote(` "v=spf1 ip4:192.0."  "" "2.1 " "-all" `) == "v=spf1 ip4:192.0.2.1 -all"
  expect unquote(`"v=spf1"`) == "v=spf1" and unquote("v=spf1 -all") == "v=spf1 -all"
}

test "quotes have to be closed, with just spaces between the pieces" {
  record = each(
    `"v=spf1 -all`,
    `"v=spf1 " "-all`,
    `v=spf1 exp=why.example"`,
    `"v=spf1 " -all`,
    `"v=spf1 " a "-all"`,
    `"v=spf1 ""-all"`,
  )
  expect unquote(record) fails BadRecord { flaw: :bad_quotes, .. }
}

test "any text is either read or refused" (text: Text) {
  record = each("v=spf1 {text}", "\"v=spf1 {text}\"")
  entries = (read_terms(unquote(record)).entries) catch BadRecord(_) { return }
  expect parse_saved(format(entries)) == entries
  expect (read_record(record) catch BadRecord(_) { return }) == entries
}
