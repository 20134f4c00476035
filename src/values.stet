// Finds a value in a recipient's row, and reads it as a text or a list. Nothing here or in the
// modules that build on it has a default: a value that's missing or of the wrong kind fails with a
// Flag.
import json { Tree }
import unicode
import ./flag { Flag, Problem }
import ./layout
import ./tag { FieldPath, Source }

// ## Finding a value

// A place in a row. A value that isn't there reads as null.
pub type Place { name: Text, pub readonly value: read Tree }

const null: Tree = :null

pub fn Place.at(take self, fields: [Text]) -> Place {
  from self
  claim identical(result.value, value_at((old self).value, fields))

  var name = @name, value: read Tree = @value
  for field in fields {
    name.add(if name.is_empty() { field } else { ".{field}" })
    value = value.get(field) else null
  }

  Place { name, value }
}

pub spec fn value_at(start: Tree, fields: [Text]) -> Tree {
  last = fields.last() else return start
  value_at(start, fields[..fields.size - 1]).get(last) else null
}

pub fn Place.flag(self, problem: Problem) -> Flag {
  Flag { field: @name, problem: if @is_given() { problem } else { :missing } }
}

pub fn Place.is_given(self) -> Bool {
  // The code and the other claims both call this, so only this claim would notice a mistake in it.
  claim if @value is :null { not result }
  claim if @value is :text(text) and text.chars.all(c => c.is_space()) { not result }
  claim if @value is :number(_) | :bool(_) | :list(_) | :object(_) { result }
  claim if @value is :text(text) and text.chars.any(c => c is '!'..='~') { result }

  match @value {
    :null => false
    :text(text) => layout.is_visible(text)
    :bool(_) | :number(_) | :list(_) | :object(_) => true
  }
}

// A row, and the current item of each #each that's open. An item's fields are only reached by its
// name, so one that's missing is never taken from the recipient instead.
pub type Scope { row: Place, items: List<(Text, Place)> = [] }

pub fn Scope.new(row: Tree) -> Scope {
  claim every path: FieldPath { identical(result.find(path).value, value_at(row, path)) }

  Scope { row: Place { name: "", value: row } }
}

pub fn Scope.with_item(self, name: Str, item: Place) -> Scope {
  // The name now stands for this item, and every other name means what it did.
  claim every path: FieldPath {
    if path[0] == name {
      identical(result.find(path).value, value_at(item.value, path[1..]))
    } else {
      identical(result.find(path).value, @find(path).value)
    }
  }

  var items = @items
  items.push((name, item))
  Scope { row: @row, items }
}

pub fn Scope.find(self, path: FieldPath) -> Place {
  // A path that starts with an open item's name is read from the innermost such item, and any other
  // path from the row.
  claim if every item in @items { item.0 != path[0] } {
    identical(result.value, value_at(@row.value, path))
  }

  claim every at, item in @items {
    if item.0 == path[0] and every inner in at + 1..@items.size { @items[inner].0 != path[0] } {
      identical(result.value, value_at(item.1.value, path[1..]))
    }
  }

  named_item = @items.last_where(((name, _)) => name == path[0])
  if named_item is some((_, item)) { item.at(path[1..]) } else { @row.at(path) }
}

// A list in a row. An item is only named when it's reached, since a long list's names would take
// far more memory than the row does.
pub type Items { name: Text, pub readonly values: [Tree] }

pub fn Items.at(self, index: Int) -> Place {
  require 0 <= index < @values.size
  claim identical(result.value, @values[index])

  Place { name: "{@name}[{index}]", value: @values[index] }
}

pub fn Scope.list(self, path: FieldPath) -> Items {
  claim if @find(path).value is :list(items) {
    succeeds and identical(result.values, items[..])
  } else {
    fails
  }

  place = @find(path)
  :list(items) = place.value else fail place.flag(:not_a_list)
  Items { name: place.name, values: items }
}

pub fn Scope.flag(self, source: Source, problem: Problem) -> Flag {
  Flag { field: @name_of(source), problem }
}

pub fn Scope.name_of(self, source: Source) -> Text {
  match source {
    :field(path) | :count(path) => @find(path).name
    :total(path, name) => "{@find(path).name}[].{name}"
  }
}

// For the claims which say that nothing is filled in or decided without a value.
pub spec fn Scope.has_value(self, source: Source) -> Bool {
  match source {
    :field(path) => @find(path).is_given()
    :count(path) => @find(path).value is :list(_)
    :total(path, field) => {
      items = @list(path) catch _ { return false }
      every index in 0..items.values.size { items.at(index).at([field]).is_given() }
    }
  }
}

// ## Texts

// What a plain blank prints for this value.
pub fn Place.text(self) -> Text {
  claim if succeeds {
    match @value {
      :text(written) => result == unicode.trim(written).replace("\r\n", "\n")
      :number(number) => result == number.source
      :null | :bool(_) | :list(_) | :object(_) => false
    }
  }

  // A text is only refused for the reasons that NOTES.md gives.
  claim if @value is :text(written) {
    text = unicode.trim(written).replace("\r\n", "\n")
    succeeds == (@is_given() and layout.is_printable(text) and not text.contains(`{{`))
  }

  if not @is_given() { fail @flag(:missing) }

  text = match @value {
    :text(written) => unicode.trim(written).replace("\r\n", "\n")
    :number(number) => number.source
    :null | :bool(_) | :list(_) | :object(_) => fail @flag(:not_text)
  }

  if not layout.is_printable(text) { fail @flag(:unprintable) }

  // This was left unfilled by whatever made the row, and would look just the same to a reader.
  if text.contains(`{{`) { fail @flag(:placeholder) }

  text
}
