fn picked_from(letters: [List<BranchId>], earlier: [Size] = []) -> List<Size> {
  pick(letters.map(each => Set.of(each)), earlier)
}

expect picked_from([]) == []
expect picked_from([[0, 1], [0, 1], [0, 1]]) == [0]
expect picked_from([[1], [2], [3], [1, 2, 3]]) == [3]

test "the letter with the most branches is dropped if the others show them all" {
  expect picked_from([[1, 2, 3, 4], [1, 2, 5], [3, 4, 6]]) == [1, 2]
}

test "earlier picks are kept, and only what they lack is added" {
  expect picked_from([[1, 2], [1], [2]], earlier: [1, 2]) == [1, 2]
  expect picked_from([[1, 2, 3], [4, 5], [1, 2, 4], [1, 2, 3]], earlier: [3]) == [1, 3]
}

test "an earlier pick is dropped if a new one shows all of its branches" {
  expect picked_from([[1], [1, 2]], earlier: [0]) == [1]
}

test "every combination of ten conditions takes two proofs" {
  letters =
    List.filled_by(1_024, bits => Set.of(List.filled_by(10, i => Size(2 * i + (bits >> i) % 2))))
  expect pick(letters) == [0, 1_023]
}

type FewBranches = Size where it < 8

test "the proofs show every branch, and each shows one that no other does" (
  letters: List<List<FewBranches>>,
) {
  picked = picked_from(letters.map(letter => letter.map(branch => Size(branch))))
  shown = picked.flat_map(at => Set.of(letters[at]).keys())
  expect letters.all(letter => letter.all(branch => shown.has(branch)))
  expect picked.all(at => letters[at].any(branch => shown.count(each => each == branch) == 1))
}

// Each of the later half shares 1,000 branches that none of the earlier half has. Searching
// for each of those would outlast the test's time limit.
test "it's quick to find that each of many large letters is needed" {
  letters = List.filled_by(2_000, at => {
    Set.of(List.filled_by(1_000, i => Size(2 * i + at / 1_000)) + [Size(2_000 + at)])
  })

  expect pick(letters).size == 2_000
}
