// Answers an #if's condition for a row.
import ./amounts
import ./layout
import ./tag { Amount, Comparison, Condition }
import ./values { Place, Scope, value_at }

pub fn is_met(scope: Scope, condition: Condition) -> Bool {
  claim if succeeds {
    match condition.question {
      :is_given(_) => true
      :is_true(path) | :is_text(path, _) => scope.has_value(:field(path))
      :compares(source, _, _) => scope.has_value(source)
    }
  }

  claim match condition.question {
    :is_true(path) => if scope.find(path).value is :bool(value) {
      succeeds and result == (value != condition.is_negated)
    } else {
      fails
    }
    :is_given(path) => if is_wrong_shape(scope.find([path[0]]), path[1..]) {
      fails
    } else {
      succeeds and result == (scope.find(path).is_given() != condition.is_negated)
    }
    :is_text(path, wanted) => if scope.find(path).text() returns value {
      succeeds and result == ((tag.comparable(value) == wanted) != condition.is_negated)
    } else {
      fails
    }
    :compares(source, _, _) => succeeds == (amounts.of(scope, source) returns _)
  }

  answer = match condition.question {
    :is_true(path) => {
      place = scope.find(path)
      place.value.as_bool() else fail place.flag(:not_true_or_false)
    }
    :is_given(path) => {
      if path.size > 1 { check_shape(scope.find([path[0]]), path[1..]) }
      scope.find(path).is_given()
    }
    :is_text(path, wanted) => tag.comparable(scope.find(path).text()) == wanted
    :compares(source, comparison, limit) => holds(amounts.of(scope, source), comparison, limit)
  }

  answer != condition.is_negated
}

fn holds(amount: Amount, comparison: Comparison, limit: Amount) -> Bool {
  match comparison {
    :equal => amount == limit
    :unequal => amount != limit
    :less => amount < limit
    :at_most => amount <= limit
    :greater => amount > limit
    :at_least => amount >= limit
  }
}

// Only an object has fields. Elsewhere a field that isn't found flags its row as missing, but `has`
// would pick a wording by it.
fn check_shape(take start: Place, fields: [Text]) {
  claim fails == is_wrong_shape(old start, fields)

  var place = start
  for at in 0..fields.size {
    invariant identical(place.value, value_at((old start).value, fields[..at]))

    if place.is_given() and place.value is not :object(_) { fail place.flag(:not_an_object) }
    place = place.at(fields[at..at + 1])
  }
}

spec fn is_wrong_shape(start: Place, fields: [Text]) -> Bool {
  any at in 0..fields.size {
    match value_at(start.value, fields[..at]) {
      :null | :object(_) => false
      :text(text) => layout.is_visible(text)
      :bool(_) | :number(_) | :list(_) => true
    }
  }
}

// No comparison with a quoted text can tell apart two usable values that count as equal.
pub proof fn equal_values_get_one_answer(a: Scope, b: Scope, condition: Condition) {
  claim if condition.question is :is_text(path, _)
      and a.find(path).text() returns first
      and b.find(path).text() returns second
      and tag.comparable(first) == tag.comparable(second) {
    is_met(a, condition) returns answer and is_met(b, condition) returns other and answer == other
  }
}
