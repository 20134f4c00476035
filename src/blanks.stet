// What a blank prints for a row.
import ./amounts
import ./columns { Filled }
import ./flag { Flag }
import ./layout { ink }
import ./tag { Blank }
import ./values { Scope }

type Money = Decimal(2)

pub fn fill(scope: Scope, blank: Blank) -> Filled {
  claim if succeeds { scope.has_value(blank.source) }

  // A value that's there is never called missing.
  claim if fails Flag { problem: :missing, .. } { not scope.has_value(blank.source) }

  // A blank is filled with its value and padding, and only if that fits each of its columns.
  claim if unpadded(scope, blank) returns value and columns.fits(value, blank.filters) {
    succeeds and ink(result.text) == ink(value)
  } else {
    fails
  }

  columns.fit(unpadded(scope, blank), blank.filters, () => scope.name_of(blank.source))
}

fn unpadded(scope: Scope, blank: Blank) -> Text {
  claim if succeeds { scope.has_value(blank.source) }
  claim if fails Flag { problem: :missing, .. } { not scope.has_value(blank.source) }

  // A plain blank gets its field's text, and nothing else.
  claim if blank.source is :field(path) and not blank.filters.has(:money) {
    if scope.find(path).text() returns value { succeeds and result == value } else { fails }
  }

  if blank.filters.has(:money) {
    // Rounding could print lines that don't add up to their total.
    money = Money.read(amounts.of(scope, blank.source).text())
      else fail scope.flag(blank.source, :fraction_of_a_cent)
    money.text().with_commas()
  } else if blank.source is :field(path) {
    scope.find(path).text()
  } else {
    amounts.of(scope, blank.source).text().without_trailing_zeros()
  }
}
