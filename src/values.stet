// Reads a recipient's row for a blank or a condition. Nothing here has a default: a value that's
// missing or of the wrong kind fails with a Flag.
import json { Json, Tree }
import unicode
import ./columns { Filled }
import ./flag { Flag, Problem }
import ./layout { ink }
import ./tag { Amount, Blank, Comparison, Condition, FieldPath, Source }

// ## Finding a value

// A place in a row. A value that isn't there reads as null.
pub type Place { name: Text, value: read Tree }

const null: Tree = :null

fn Place.at(take self, fields: [Text]) -> Place {
  from self
  claim identical(result.value, value_at((old self).value, fields))

  var name = @name, value: read Tree = @value
  for field in fields {
    name.add(if name.is_empty() { field } else { ".{field}" })
    value = value.get(field) else null
  }

  Place { name, value }
}

spec fn value_at(start: Tree, fields: [Text]) -> Tree {
  last = fields.last() else return start
  value_at(start, fields[..fields.size - 1]).get(last) else null
}

fn Place.flag(self, problem: Problem) -> Flag {
  Flag { field: @name, problem: if @is_given() { problem } else { :missing } }
}

fn Place.is_given(self) -> Bool {
  // The code and the other claims both call this, so only this claim would notice a mistake in it.
  claim if @value is :null { not result }
  claim if @value is :text(text) and text.chars.all(c => c.is_space()) { not result }
  claim if @value is :number(_) | :bool(_) | :list(_) | :object(_) { result }
  claim if @value is :text(text) and text.chars.any(c => c is '!'..='~') { result }

  match @value {
    :null => false
    :text(text) => layout.is_visible(text)
    :bool(_) | :number(_) | :list(_) | :object(_) => true
  }
}

// A row, and the current item of each #each that's open. An item's fields are only reached by its
// name, so one that's missing is never taken from the recipient instead.
pub type Scope { row: Place, items: List<(Text, Place)> = [] }

pub fn Scope.new(row: Tree) -> Scope {
  claim every path: FieldPath { identical(result.find(path).value, value_at(row, path)) }

  Scope { row: Place { name: "", value: row } }
}

pub fn Scope.with_item(self, name: Str, item: Place) -> Scope {
  // The name now stands for this item, and every other name means what it did.
  claim every path: FieldPath {
    if path[0] == name {
      identical(result.find(path).value, value_at(item.value, path[1..]))
    } else {
      identical(result.find(path).value, @find(path).value)
    }
  }

  var items = @items
  items.push((name, item))
  Scope { row: @row, items }
}

fn Scope.find(self, path: FieldPath) -> Place {
  // A path that starts with an open item's name is read from the innermost such item, and any other
  // path from the row.
  claim if every item in @items { item.0 != path[0] } {
    identical(result.value, value_at(@row.value, path))
  }

  claim every at, item in @items {
    if item.0 == path[0] and every inner in at + 1..@items.size { @items[inner].0 != path[0] } {
      identical(result.value, value_at(item.1.value, path[1..]))
    }
  }

  named_item = @items.last_where(((name, _)) => name == path[0])
  if named_item is some((_, item)) { item.at(path[1..]) } else { @row.at(path) }
}

fn Place.count(self) -> Amount {
  :list(items) = @value else fail @flag(:not_a_list)
  Amount.from_ratio(items.size, 1, :down) else panic("no list is that long")
}

// A list in a row. An item is only named when it's reached, since a long list's names would take
// far more memory than the row does.
pub type Items { name: Text, pub readonly values: [Tree] }

pub fn Items.at(self, index: Int) -> Place {
  require 0 <= index < @values.size
  claim identical(result.value, @values[index])

  Place { name: "{@name}[{index}]", value: @values[index] }
}

pub fn Scope.list(self, path: FieldPath) -> Items {
  claim if @find(path).value is :list(items) {
    succeeds and identical(result.values, items[..])
  } else {
    fails
  }

  place = @find(path)
  :list(items) = place.value else fail place.flag(:not_a_list)
  Items { name: place.name, values: items }
}

// For the claims below, which say that nothing is filled in or decided without a value.
spec fn Scope.has_value(self, source: Source) -> Bool {
  match source {
    :field(path) => @find(path).is_given()
    :count(path) => @find(path).value is :list(_)
    :total(path, field) => {
      items = @list(path) catch _ { return false }
      every index in 0..items.values.size { items.at(index).at([field]).is_given() }
    }
  }
}

// ## Texts and numbers

fn Place.text(self) -> Text {
  claim if succeeds {
    match @value {
      :text(written) => result == unicode.trim(written).replace("\r\n", "\n")
      :number(number) => result == number.source
      :null | :bool(_) | :list(_) | :object(_) => false
    }
  }

  // A text is only refused for the reasons that NOTES.md gives.
  claim if @value is :text(written) {
    text = unicode.trim(written).replace("\r\n", "\n")
    succeeds == (@is_given() and layout.is_printable(text) and not text.contains(`{{`))
  }

  if not @is_given() { fail @flag(:missing) }

  text = match @value {
    :text(written) => unicode.trim(written).replace("\r\n", "\n")
    :number(number) => number.source
    :null | :bool(_) | :list(_) | :object(_) => fail @flag(:not_text)
  }

  if not layout.is_printable(text) { fail @flag(:unprintable) }

  // This was left unfilled by whatever made the row, and would look just the same to a reader.
  if text.contains(`{{`) { fail @flag(:placeholder) }

  text
}

// What a plain blank prints for this field.
pub fn Scope.plain_text(self, path: FieldPath) -> Text { @find(path).text() }

// A number may be in quotes, as a spreadsheet's often are.
fn Place.amount(self) -> Amount {
  if not @is_given() { fail @flag(:missing) }

  match @value {
    :number(number) => Amount.read(number.source) else fail @flag(:not_a_number)
    :text(text) => quoted_amount(unicode.trim(text)) else fail @flag(:not_a_number)
    :null | :bool(_) | :list(_) | :object(_) => fail @flag(:not_a_number)
  }
}

const signs = ascii_set("+-")

// An export may mean another sum than it seems to. A spreadsheet shortens 1234567 to 1.23457E+6,
// and much of Europe writes 1,200 as 1.200.
fn quoted_amount(text: Str) -> Amount? {
  amount = try Amount.read(text)
  if text.has('e') or text.has('E') { return none }

  (whole, places) = text.trim_chars(signs).cut('.')
  if 1 <= whole.size <= 3 and not whole.starts_with("0") and places?.size == 3 { return none }
  amount
}

fn Scope.amount(self, source: Source) -> Amount {
  match source {
    :field(path) => @find(path).amount()
    :count(path) => @find(path).count()
    :total(path, field) => {
      items = @list(path)
      amounts = List.filled_by(items.values.size, index => items.at(index).at([field]).amount())
      total_of(amounts) else fail @flag(source, :too_large)
    }
  }
}

fn total_of(amounts: [Amount]) -> Amount? {
  claim if result is some(total) { total.units == amounts.sum(amount => amount.units) }

  Amount.units(try Int.of(amounts.sum(amount => i128(amount.units))))
}

fn Scope.flag(self, source: Source, problem: Problem) -> Flag {
  Flag { field: @name_of(source), problem }
}

fn Scope.name_of(self, source: Source) -> Text {
  match source {
    :field(path) | :count(path) => @find(path).name
    :total(path, name) => "{@find(path).name}[].{name}"
  }
}

// ## Blanks

type Money = Decimal(2)

pub fn Scope.fill(self, blank: Blank) -> Filled {
  claim if succeeds { @has_value(blank.source) }

  // A value that's there is never called missing.
  claim if fails Flag { problem: :missing, .. } { not @has_value(blank.source) }

  // A blank is filled with its value and padding, and only if that fits each of its columns.
  claim if @unpadded(blank) returns value and columns.fits(value, blank.filters) {
    succeeds and ink(result.text) == ink(value)
  } else {
    fails
  }

  columns.fit(@unpadded(blank), blank.filters, () => @name_of(blank.source))
}

fn Scope.unpadded(self, blank: Blank) -> Text {
  claim if succeeds { @has_value(blank.source) }
  claim if fails Flag { problem: :missing, .. } { not @has_value(blank.source) }

  // A plain blank gets its field's text, and nothing else.
  claim if blank.source is :field(path) and not blank.filters.has(:money) {
    if @find(path).text() returns value { succeeds and result == value } else { fails }
  }

  if blank.filters.has(:money) {
    // Rounding could print lines that don't add up to their total.
    money =
      Money.read(@amount(blank.source).text()) else fail @flag(blank.source, :fraction_of_a_cent)
    money.text().with_commas()
  } else if blank.source is :field(path) {
    @find(path).text()
  } else {
    @amount(blank.source).text().without_trailing_zeros()
  }
}

// ## Conditions

pub fn Scope.meets(self, condition: Condition) -> Bool {
  claim if succeeds {
    match condition.question {
      :is_given(_) => true
      :is_true(path) | :is_text(path, _) => @has_value(:field(path))
      :compares(source, _, _) => @has_value(source)
    }
  }

  claim match condition.question {
    :is_true(path) => if @find(path).value is :bool(value) {
      succeeds and result == (value != condition.is_negated)
    } else {
      fails
    }
    :is_given(path) => if @find([path[0]]).is_wrong_shape_for(path[1..]) {
      fails
    } else {
      succeeds and result == (@find(path).is_given() != condition.is_negated)
    }
    :is_text(path, wanted) => if @find(path).text() returns value {
      succeeds and result == ((tag.comparable(value) == wanted) != condition.is_negated)
    } else {
      fails
    }
    :compares(source, _, _) => succeeds == (@amount(source) returns _)
  }

  answer = match condition.question {
    :is_true(path) => {
      place = @find(path)
      place.value.as_bool() else fail place.flag(:not_true_or_false)
    }
    :is_given(path) => {
      if path.size > 1 { @find([path[0]]).check_shape(path[1..]) }
      @find(path).is_given()
    }
    :is_text(path, wanted) => tag.comparable(@find(path).text()) == wanted
    :compares(source, comparison, limit) => holds(@amount(source), comparison, limit)
  }

  answer != condition.is_negated
}

// Only an object has fields. Elsewhere a field that isn't found flags its row as missing, but `has`
// would pick a wording by it.
fn Place.check_shape(take self, fields: [Text]) {
  claim fails == (old self).is_wrong_shape_for(fields)

  var place = self
  for at in 0..fields.size {
    invariant identical(place.value, value_at((old self).value, fields[..at]))

    if place.is_given() and place.value is not :object(_) { fail place.flag(:not_an_object) }
    place = place.at(fields[at..at + 1])
  }
}

spec fn Place.is_wrong_shape_for(self, fields: [Text]) -> Bool {
  any at in 0..fields.size {
    match value_at(@value, fields[..at]) {
      :null | :object(_) => false
      :text(text) => layout.is_visible(text)
      :bool(_) | :number(_) | :list(_) => true
    }
  }
}

// No comparison with a quoted text can tell apart two usable values that count as equal.
pub proof fn equal_values_get_one_answer(a: Scope, b: Scope, condition: Condition) {
  claim if condition.question is :is_text(path, _)
      and a.find(path).text() returns first
      and b.find(path).text() returns second
      and tag.comparable(first) == tag.comparable(second) {
    a.meets(condition) returns answer and b.meets(condition) returns other and answer == other
  }
}

fn holds(amount: Amount, comparison: Comparison, limit: Amount) -> Bool {
  match comparison {
    :equal => amount == limit
    :unequal => amount != limit
    :less => amount < limit
    :at_most => amount <= limit
    :greater => amount > limit
    :at_least => amount >= limit
  }
}
