// Picks a small set of letters that together use every branch that any of them does. A letter is
// given as the set of its branches, and is picked by its position.
import ./template { BranchId }

pub spec fn is_shown(branch: BranchId, letters: [Set<BranchId>], picked: [Size]) -> Bool {
  any at in picked { at < letters.size and letters[at].has(branch) }
}

// Whether the letter at `at` shows a branch that no other picked letter does.
pub spec fn is_needed(at: Size, letters: [Set<BranchId>], picked: [Size]) -> Bool {
  at < letters.size and any branch in letters[at] {
    every other in picked {
      if other != at and other < letters.size { not letters[other].has(branch) }
    }
  }
}

// The smallest such set is too slow to find in general. This one has no letter to spare. It
// starts from the `earlier` picks, and only drops those that turn out to be spares.
pub fn pick(letters: [Set<BranchId>], earlier: [Size] = []) -> List<Size> {
  claim every letter in letters {
    every branch in letter { is_shown(branch, letters, result) }
  }

  claim every at in result { is_needed(at, letters, result) }
  claim result.is_sorted()

  without_spares(letters, pick_greedily(letters, earlier).sorted())
}

// Whether the picks show each branch that a letter uses, with none to spare, and are in order.
pub spec fn is_cover(letters: [Set<BranchId>], picked: [Size]) -> Bool {
  (every letter in letters {
    every branch in letter { is_shown(branch, letters, picked) }
  })
    and (every at in picked { is_needed(at, letters, picked) })
    and picked.is_sorted()
}

// The picks once the letter at `gone` is taken out, and the later ones have moved up. Someone may
// have read those that were `picked`, so they only change if it was one of them.
pub fn without(gone: Size, take letters: List<Set<BranchId>>, picked: [Size]) -> List<Size> {
  require gone < letters.size
  claim if is_cover(old letters, picked) {
    is_cover((old letters)[..gone] + (old letters)[gone + 1..], result)
  }

  _ = letters.remove(gone)
  kept: List<Size> = picked.filter(at => at != gone).map(at => if at > gone { at - 1 } else { at })
  if picked.has(gone) { pick(letters, kept) } else { kept }
}

fn pick_greedily(letters: [Set<BranchId>], earlier: [Size]) -> List<Size> {
  claim every at in result { at < letters.size }
  claim every letter in letters {
    every branch in letter { is_shown(branch, letters, result) }
  }

  var picked = List<Size>(), shown = Set<BranchId>(), gains = Gains.new(letters)
  for at in earlier {
    gains.count_as_shown(letters[at])
    picked.push(at)
    shown.add_all(letters[at])
  }

  for done, letter in letters {
    while not shown.has_all(letter) {
      invariant every at in picked { at < letters.size }
      invariant every branch in shown { is_shown(branch, letters, picked) }
      invariant every i in 0..done {
        every branch in letters[i] { shown.has(branch) }
      }

      best = gains.take_best(letters)
      picked.push(best)
      shown.add_all(letters[best])
    }
  }

  picked
}

// A pick is a spare if later ones happened to show all of its branches.
fn without_spares(letters: [Set<BranchId>], picked: [Size]) -> List<Size> {
  proved require every at in picked { at < letters.size }
  claim every at in picked {
    every branch in letters[at] { is_shown(branch, letters, result) }
  }

  claim every at in result { is_needed(at, letters, result) }
  claim if picked.is_sorted() { result.is_sorted() }

  uses = count_uses(letters, picked)
  var kept = copy picked
  for done, candidate in picked {
    invariant if picked.is_sorted() { kept.is_sorted() }
    invariant every at in kept { picked.has(at) }

    // Dropping a spare never loses a branch.
    invariant every at in picked {
      every branch in letters[at] { is_shown(branch, letters, kept) }
    }

    invariant every i in 0..done {
      if kept.has(picked[i]) { is_needed(picked[i], letters, kept) }
    }

    others = kept.filter(at => at != candidate)
    if is_spare(letters[candidate], letters, others, uses) { kept = others }
  }

  kept
}

fn is_spare(
  letter: Set<BranchId>,
  letters: [Set<BranchId>],
  others: [Size],
  uses: Map<BranchId, Int>,
) -> Bool {
  proved require every at in others { at < letters.size }
  claim result == every branch in letter { is_shown(branch, letters, others) }

  // Most picks are needed for their rarest branch, which saves searching for each of the rest.
  rarest = letter.keys().min_by(branch => uses[branch]) else return true
  others.any(at => letters[at].has(rarest))
    and letter.all(branch => others.any(at => letters[at].has(branch)))
}

fn count_uses(letters: [Set<BranchId>], picked: [Size]) -> Map<BranchId, Int> {
  var uses = Map<BranchId, Int>()
  for at in picked {
    for branch in letters[at] { uses.increment(branch) }
  }

  uses
}

// How many branches each letter would add to those that are shown. These only guide the choice.
type Gains { counts: List<Int>, users_of_unshown: Map<BranchId, List<Size>> }

fn Gains.new(letters: [Set<BranchId>]) -> Gains {
  var users = Map<BranchId, List<Size>>()
  for at, letter in letters {
    for branch in letter { users.get_or_insert(branch, []).push(at) }
  }

  Gains { counts: letters.map(letter => Int(letter.size)), users_of_unshown: users }
}

// Returns the earliest of the letters that add the most.
fn Gains.take_best(edit self, letters: [Set<BranchId>]) -> Size {
  best = @counts.find_min_by(count => -count) else panic("there's a letter to show")
  @count_as_shown(letters[best])
  best
}

fn Gains.count_as_shown(edit self, letter: Set<BranchId>) {
  for branch in letter {
    users = @users_of_unshown.swap_remove(branch) else continue
    for at in users { @counts[at] -= 1 }
  }
}
