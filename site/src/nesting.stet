// How much is still unread inside each file, for a folder's tree.
import ./pile { Pile }

spec fn is_unread_copy(pile: Pile, at: Int) -> Bool {
  pile.is_found[at] and pile.progress[pile.trove.locations[at].document].status != :searchable
}

// Whether one location is inside another, at any depth.
spec fn is_inside(pile: Pile, at: Int, outer: Int) -> Bool {
  decreases at

  holder = pile.trove.locations.get(at)?.inside else return false
  holder == outer or is_inside(pile, holder, outer)
}

// For each location, the unread copies that have been found inside it, at any depth.
pub fn unread_inside(pile: Pile) -> List<Int> {
  claim result.size == pile.is_found.size
  claim every outer, count in result {
    count == range_list(0, result.size)
      .count(at => is_unread_copy(pile, at) and is_inside(pile, at, outer))
  }

  var counts = List.filled(pile.is_found.size, 0)

  // A file comes after the one that holds it, so going backward finishes the inner counts first.
  for at, location in reverse pile.trove.locations {
    invariant every outer, count in counts { count == unread_from(pile, outer, at, counts.size) }

    prove every outer in 0..counts.size {
      unread_from(pile, outer, at, counts.size)
        == unread_from(pile, outer, at + 1, counts.size)
          + if pile.is_found[at] and location.inside is some(holder) and holder == outer {
            counts[at] + (if is_unread_copy(pile, at) { 1 } else { 0 })
          } else {
            0
          }
    } by {
      one_more_branch(pile, outer, at, counts.size)
    }

    outer = location.inside else continue
    if not pile.is_found[at] { continue }
    counts[outer] += counts[at]
      + (if pile.status(location.document) == :searchable { 0 } else { 1 })
  }

  counts
}

// The rest is for the proof.

// The file that's directly inside `outer` on the way down to `at`, or -1 if there's none.
spec fn branch(pile: Pile, at: Int, outer: Int) -> Int {
  decreases at
  claim (result >= 0) == is_inside(pile, at, outer)
  claim result == -1
    or (max(outer, -1) < result <= at < pile.is_found.size
      and pile.trove.locations[result].inside is some(holder)
      and holder == outer)
  claim if result >= 0 and pile.is_found[at] { pile.is_found[result] }

  holder = pile.trove.locations.get(at)?.inside else return -1
  if holder == outer { at } else { branch(pile, holder, outer) }
}

// The unread copies inside `outer`, among the first `size`, that lie in its branches from `from`
// on.
spec fn unread_from(pile: Pile, outer: Int, from: Int, size: Int) -> Int {
  range_list(0, size).count(at => is_unread_copy(pile, at) and branch(pile, at, outer) >= from)
}

proof fn a_branch_is_a_file_and_its_contents(pile: Pile, at: Int, child: Size, outer: Int) {
  require child < pile.is_found.size
    and pile.trove.locations[child].inside is some(holder)
    and holder == outer
  decreases max(at, 0)
  claim (branch(pile, at, outer) == child) == (at == child or is_inside(pile, at, child))

  if pile.trove.locations.get(at)?.inside is some(holder) {
    a_branch_is_a_file_and_its_contents(pile, holder, child, outer)
  }
}

proof fn one_more_branch(pile: Pile, outer: Int, child: Size, size: Int) {
  require child < pile.is_found.size and 0 <= size <= pile.is_found.size
  decreases size
  claim unread_from(pile, outer, child, size)
    == unread_from(pile, outer, child + 1, size)
      + if pile.is_found[child]
          and pile.trove.locations[child].inside is some(holder)
          and holder == outer {
            unread_from(pile, child, child + 1, size)
              + (if child < size and is_unread_copy(pile, child) { 1 } else { 0 })
          } else {
            0
          }

  if size > 0 {
    one_more_branch(pile, outer, child, size - 1)
    if pile.trove.locations[child].inside is some(holder) and holder == outer {
      a_branch_is_a_file_and_its_contents(pile, size - 1, child, outer)
    }
  }
}
