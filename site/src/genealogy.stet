// Sorts a rumour's tellings into branches. A branch is a wording together with the wordings that
// led to it from the truth.
import ./ledger { Ledger, Telling }
import ./story { Story }

// Branches are numbered as the ledger first mentions them. So a parent comes before its children,
// and a tuba, which leaves the past alone, renumbers none that has been born.
pub const truth: Size = 0

// `birth` is the position of the first of its tellings to end. The truth is its own parent.
pub data Branch { parent: Size, birth: Size }

// `branch_of` has the branch of each telling.
pub data Genealogy { branches: List<Branch>, branch_of: List<Size> }

// Says that these are the branches of the first `branch_of.size` tellings.
pub spec fn are_branches_of(branches: [Branch], branch_of: [Size], tellings: [Telling]) -> Bool {
  0 < branch_of.size <= tellings.size
    and branches.size > 0
    and branches[truth].parent == truth
    and branch_of[0] == truth
    // Each is born at one of its own tellings.
    and (every number in 0..branches.size {
      branches[number].birth < branch_of.size and branch_of[branches[number].birth] == number
    })
    // All of its tellings have the same words, and none ends sooner than that one.
    and (every k in 0..branch_of.size {
      branch_of[k] < branches.size
        and tellings[branches[branch_of[k]].birth].story == tellings[k].story
        and tellings[branches[branch_of[k]].birth].ends <= tellings[k].ends
    })
    // A faithful retelling stays in its branch, and a mishearing goes to a child.
    and (every k in 1..branch_of.size {
      tellings[k].source < k
        and if tellings[k].story == tellings[tellings[k].source].story {
          branch_of[k] == branch_of[tellings[k].source]
        } else {
          branch_of[k] != truth and branches[branch_of[k]].parent == branch_of[tellings[k].source]
        }
    })
    // A parent comes before its child, and isn't born after it.
    and (every child in 1..branches.size {
      branches[child].parent < child
        and tellings[branches[branches[child].parent].birth].ends
          <= tellings[branches[child].birth].ends
    })
    // No two children of one branch have the same words.
    and every one in 1..branches.size {
      every other in 1..one {
        branches[one].parent != branches[other].parent
          or tellings[branches[one].birth].story != tellings[branches[other].birth].story
      }
    }
}

pub spec fn Genealogy.is_of(self, tellings: [Telling]) -> Bool {
  @branch_of.size == tellings.size and are_branches_of(@branches, @branch_of, tellings)
}

pub fn Genealogy.new(ledger: Ledger) -> Genealogy {
  claim result.is_of(ledger.tellings)

  tellings = ledger.tellings
  var branches: List<Branch> = [Branch { parent: truth, birth: 0 }]
  var branch_of: List<Size> = [truth]
  var children = Map<(Size, Story), Size>()
  for position in 1..tellings.size {
    invariant branch_of.size == position and are_branches_of(branches, branch_of, tellings)
    invariant every key, child in children {
      0 < child < branches.size
        and key == (branches[child].parent, tellings[branches[child].birth].story)
    }

    invariant every child in 1..branches.size {
      children.has((branches[child].parent, tellings[branches[child].birth].story))
    }

    telling = tellings[position]
    parent = branch_of[telling.source]
    if telling.story == tellings[telling.source].story {
      branch_of.push(parent)
    } else if children.get((parent, telling.story)) is some(child) {
      // The ledger is in the order that conversations begin, so a later one may end sooner.
      if telling.ends < tellings[branches[child].birth].ends { branches[child].birth = position }
      branch_of.push(child)
    } else {
      children[(parent, telling.story)] = branches.size
      branch_of.push(branches.size)
      branches.push(Branch { parent, birth: position })
    }
  }

  Genealogy { branches, branch_of }
}

// The wordings along the thread that leads to a telling, from the truth on.
pub spec fn wordings_along(position: Size, tellings: [Telling]) -> [Story] {
  require position < tellings.size
  decreases position

  telling = tellings[position]
  if telling.source >= position { return [telling.story] }

  earlier = wordings_along(telling.source, tellings)
  if telling.story == tellings[telling.source].story { earlier } else { earlier + [telling.story] }
}

// The wordings of a branch's ancestors, from the truth down, and then its own.
pub spec fn Genealogy.wordings(self, number: Size, tellings: [Telling]) -> [Story] {
  require @is_of(tellings) and number < @branches.size
  claim result.size > 0 and (result.size == 1) == (number == truth)
  decreases number

  own = tellings[@branches[number].birth].story
  if number == truth { [own] } else { @wordings(@branches[number].parent, tellings) + [own] }
}

// A telling's branch has just the wordings along its thread, and no other branch has those.
pub proof fn has_one_branch(position: Size, branch: Size, tree: Genealogy, tellings: [Telling]) {
  require tree.is_of(tellings) and position < tellings.size and branch < tree.branches.size
  claim (tree.branch_of[position] == branch)
    == (tree.wordings(branch, tellings) == wordings_along(position, tellings))

  follows_its_thread(position, tree, tellings)

  // No other branch has those wordings.
  differ_in_wordings(branch, tree.branch_of[position], tree, tellings)
}

proof fn follows_its_thread(position: Size, tree: Genealogy, tellings: [Telling]) {
  require tree.is_of(tellings) and position < tellings.size
  claim tree.wordings(tree.branch_of[position], tellings) == wordings_along(position, tellings)
  decreases position

  if position > 0 {
    follows_its_thread(tellings[position].source, tree, tellings)
  }
}

// Two branches with the same wordings would have the same parent and the same words, and no two
// children do.
proof fn differ_in_wordings(one: Size, other: Size, tree: Genealogy, tellings: [Telling]) {
  require tree.is_of(tellings) and one < tree.branches.size and other < tree.branches.size
  claim one == other or tree.wordings(one, tellings) != tree.wordings(other, tellings)
  decreases one

  if one != truth and other != truth {
    differ_in_wordings(tree.branches[one].parent, tree.branches[other].parent, tree, tellings)
  }
}
