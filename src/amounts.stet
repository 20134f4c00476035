// Reads an exact number from a row: a field's value, a list's length, or a total.
import unicode
import ./tag { Amount, Source }
import ./values { Place, Scope }

pub fn of(scope: Scope, source: Source) -> Amount {
  match source {
    :field(path) => number_at(scope.find(path))
    :count(path) => count_at(scope.find(path))
    :total(path, field) => {
      items = scope.list(path)
      amounts = List.filled_by(items.values.size, index => number_at(items.at(index).at([field])))
      total_of(amounts) else fail scope.flag(source, :too_large)
    }
  }
}

// A number may be in quotes, as a spreadsheet's often are.
fn number_at(place: Place) -> Amount {
  if not place.is_given() { fail place.flag(:missing) }

  match place.value {
    :number(number) => Amount.read(number.source) else fail place.flag(:not_a_number)
    :text(text) => quoted_amount(unicode.trim(text)) else fail place.flag(:not_a_number)
    :null | :bool(_) | :list(_) | :object(_) => fail place.flag(:not_a_number)
  }
}

const signs = ascii_set("+-")

// An export may mean another sum than it seems to. A spreadsheet shortens 1234567 to 1.23457E+6,
// and much of Europe writes 1,200 as 1.200.
fn quoted_amount(text: Str) -> Amount? {
  amount = try Amount.read(text)
  if text.has('e') or text.has('E') { return none }

  (whole, places) = text.trim_chars(signs).cut('.')
  if 1 <= whole.size <= 3 and not whole.starts_with("0") and places?.size == 3 { return none }
  amount
}

fn count_at(place: Place) -> Amount {
  :list(items) = place.value else fail place.flag(:not_a_list)
  Amount.from_ratio(items.size, 1, :down) else panic("no list is that long")
}

fn total_of(amounts: [Amount]) -> Amount? {
  claim if result is some(total) { total.units == amounts.sum(amount => amount.units) }

  Amount.units(try Int.of(amounts.sum(amount => i128(amount.units))))
}
