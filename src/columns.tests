import ./values { filled }

expect filled("a | left 4", `{"a":"é"}`) == "é   "
expect filled("a | left 2", `{"a":"long"}`) fails Flag { field: "a", problem: :too_wide }
expect filled("a | money | right 10", `{"a":"-1234.5"}`) == " -1,234.50"

// A longer text flags its row, so it's never printed.
fn if_it_fits(text: Str) -> Text? {
  if text.size <= 1_000_000 { text } else { none }
}

test "each line of a column is padded as the library would pad it" (
  parts: List<Text>,
  width: ColumnWidth,
) {
  text = parts.join("\n")
  lines = text.split('\n').list()
  expect if_it_fits(padded(text, [:left(width)]))
    == if_it_fits(lines.map(line => unicode.pad_end(line, width)).join("\n"))
  expect if_it_fits(padded(text, [:right(width)]))
    == if_it_fits(lines.map(line => unicode.pad_start(line, width)).join("\n"))
}

test "an address is aligned line by line" {
  row = `{"a":"1 High St\nLeeds"}`
  expect filled("a | right 20", row) == "           1 High St\n               Leeds"
  expect filled("a | left 10 | right 12", row) == "  1 High St \n  Leeds     "
}

test "a value has to fit each of its columns, though its padding needn't" {
  blank = each("a | left 4 | right 6", "a | left 6 | right 4")
  expect filled(blank, `{"a":"12345"}`) fails Flag { field: "a", problem: :too_wide }
  expect filled(blank, `{"a":"1234"}`).size == 6
}

test "padding stops once a value is too long for any letter" {
  expect 1_000_000 < padded("a\n".repeat(100_000), [:right(200)]).size <= 1_000_200
}
