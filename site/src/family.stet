// How the family tree stands at one moment: how many homes each branch has, and which are listed.
import ./genealogy { Branch, truth }
import ./hearings { count_lit }
import ./ledger { Time }
import ./timeline { Timeline }

// For each branch, the `homes` that have it now, and those that have it or any of its descendants.
pub data Census { homes: List<Int>, families: List<Int> }

pub fn Census.new(timeline: Timeline, now: Time) -> Census {
  spec branches = timeline.genealogy.branches
  claim result.homes.size == branches.size and result.families.size == branches.size
  claim every branch in 0..branches.size {
    result.homes[branch]
      == range_list(0, timeline.heard.size).count(home => timeline.branch_at(home, now) == branch)
  }

  claim every branch in 0..branches.size {
    result.families[branch]
      == result.homes[branch] + sum_of_children(branch, 1, result.families, branches)
  }

  claim result.families[truth] == timeline.lit_count(now)

  var homes = List.filled(timeline.genealogy.branches.size, 0)
  for home in 0..timeline.heard.size {
    invariant homes.sum() == count_lit(timeline.heard[..home], timeline.tellings(), now)

    if timeline.branch_at(home, now) is some(branch) { homes[branch] += 1 }
  }

  Census { families: with_descendants(homes, timeline.genealogy.branches), homes }
}

// Adds up the counts of a branch's children, leaving out those that are numbered below `first`.
spec fn sum_of_children(parent: Int, first: Int, counts: [Int], branches: [Branch]) -> Int {
  require first >= 0 and counts.size == branches.size
  decreases branches.size - first

  if first >= branches.size { return 0 }

  (if branches[first].parent == parent { counts[first] } else { 0 })
    + sum_of_children(parent, first + 1, counts, branches)
}

fn with_descendants(homes: [Int], branches: [Branch]) -> List<Int> {
  proved require homes.size == branches.size > 0
  proved require every child in 1..branches.size { branches[child].parent < child }
  claim result.size == homes.size and result[truth] == homes.sum()
  claim every branch in 0..homes.size {
    result[branch] == homes[branch] + sum_of_children(branch, 1, result, branches)
  }

  var families: List<Int> = homes
  for child in reverse 1..branches.size {
    invariant families.size == homes.size and families[..child].sum() == homes.sum()

    families[branches[child].parent] += families[child]
  }

  families
}

// The truth counts as born only once somebody has seen it.
pub fn is_born(branch: Size, timeline: Timeline, now: Time) -> Bool {
  require branch < timeline.genealogy.branches.size

  timeline.birth_of(branch).ends <= now
}

// Says that `branch` is in the family of `head`.
pub spec fn is_in_family(branch: Size, head: Size, branches: [Branch]) -> Bool {
  claim if result { head <= branch }
  decreases branch

  branch == head
    or branch < branches.size
      and branches[branch].parent < branch
      and is_in_family(branches[branch].parent, head, branches)
}

// Says of each branch whether it's outside the family of `head`.
pub fn outsiders(head: Size, timeline: Timeline) -> List<Bool> {
  spec branches = timeline.genealogy.branches
  claim result.size == branches.size
  claim every branch in 0..branches.size { result[branch] != is_in_family(branch, head, branches) }

  var are_outside = List<Bool>()
  for number, branch in timeline.genealogy.branches {
    are_outside.push(number != head and (number == truth or are_outside[branch.parent]))
  }

  are_outside
}

// The branch itself if it has been born, or else its nearest ancestor that has, or else the truth.
pub fn nearest_born(branch: Size, timeline: Timeline, now: Time) -> Size {
  require branch < timeline.genealogy.branches.size
  spec branches = timeline.genealogy.branches
  claim result <= branch and is_in_family(branch, result, branches)
  claim result == truth or is_born(result, timeline, now)
  claim every nearer in result + 1..=branch {
    not (is_in_family(branch, nearer, branches) and is_born(nearer, timeline, now))
  }

  claim terminates
  decreases branch

  if branch == truth or is_born(branch, timeline, now) { return branch }

  nearest_born(timeline.genealogy.branches[branch].parent, timeline, now)
}

// The rows of the tree. `line` runs from the truth down to the chosen branch.
pub data Listing { line: List<Size>, children: List<Size>, census: Census }

// There's nothing to list until the chosen branch has been born.
pub fn listing(chosen: Size, timeline: Timeline, now: Time) -> Listing? {
  require chosen < timeline.genealogy.branches.size
  spec branches = timeline.genealogy.branches
  claim (result is not none) == is_born(chosen, timeline, now)

  // No branch is shown before it's born.
  claim if result is some(it) {
    every branch in it.line + it.children {
      branch < branches.size and is_born(branch, timeline, now)
    }
  }

  claim if result is some(it) {
    it.census == Census(timeline, now)
      and it.line.first() == truth
      and it.line.last() == chosen
      and every k in 1..it.line.size {
        it.line[k] != truth and branches[it.line[k]].parent == it.line[k - 1]
      }
  }

  claim if result is some(it) {
    is_permutation(
      it.children,
      range_list(1, branches.size)
        .filter(child => branches[child].parent == chosen and timeline.birth_of(child).ends <= now),
    )
      and every k in 1..it.children.size {
        goes_before(it.children[k - 1], it.children[k], it.census, timeline)
      }
  }

  if not is_born(chosen, timeline, now) { return none }

  census = Census(timeline, now)
  var children = List<Size>()
  for child in 1..timeline.genealogy.branches.size {
    if timeline.genealogy.branches[child].parent == chosen and is_born(child, timeline, now) {
      children.push(child)
    }
  }

  children.sort_by(child => (-census.families[child], timeline.birth_of(child).ends))
  Listing { line: line_to(chosen, timeline), children, census }
}

// The larger family goes first, and ties go to the older.
spec fn goes_before(one: Size, other: Size, census: Census, timeline: Timeline) -> Bool {
  max(one, other) < census.families.size == timeline.genealogy.branches.size
    and (census.families[one] > census.families[other]
      or census.families[one] == census.families[other]
        and timeline.birth_of(one).ends <= timeline.birth_of(other).ends)
}

fn line_to(branch: Size, timeline: Timeline) -> List<Size> {
  require branch < timeline.genealogy.branches.size
  claim result.first() == truth and result.last() == branch
  claim every it in result {
    it <= branch and timeline.birth_of(it).ends <= timeline.birth_of(branch).ends
  }

  claim every k in 1..result.size {
    result[k] != truth and timeline.genealogy.branches[result[k]].parent == result[k - 1]
  }

  var line: List<Size> = [branch]
  while line[0] != truth { line.insert(0, timeline.genealogy.branches[line[0]].parent) }
  line
}
