import ./flag { Problem }

fn of_id(value: Str) -> Recipient {
  row = Tree.read_json(`{"tenant":{"id":` + value + `}}`) else panic("that's JSON")
  of_row(["tenant", "id"], row)
}

expect of_id(`" A1\u200b "`).printed == "A1\u{200b}"
expect of_id("17.50").printed == "17.50"

fn are_the_same(a: Str, b: Str) -> Bool { of_id(a).identity == of_id(b).identity }

test are_the_same {
  `17`, `"17"`            => true
  `17`, `"017"`           => false
  `17`, `17.0`            => false
  `"A3"`, `" A3\u200b"`   => true
  `"A3"`, `"a3"`          => false
  `"A 3"`, `"A\u00a03"`   => true
  `"A 3"`, `"A  3"`       => false
  `"\u00e9"`, `"e\u0301"` => true
  `"A\r\n3"`, `"A\n3"`    => true
}

test "a key that's unusable is flagged as its blank would be" {
  (value, problem) = each(
    ("null", Problem.missing),
    (`" \u200b"`, Problem.missing),
    ("true", Problem.not_text),
    ("[1]", Problem.not_text),
    (`"A\t1"`, Problem.unprintable),
    (`"{{id}}"`, Problem.placeholder),
  )

  expect of_id(value) fails Flag { field: "tenant.id", problem }
}

test "a recipient has up to 200 bytes, as it's printed" {
  longest = each("x".repeat(200), "é".repeat(100))
  expect of_id(json.quote("  {longest} ")).printed == longest
  expect of_id(json.quote("{longest}x")) fails Flag { field: "tenant.id", problem: :too_long }
}
