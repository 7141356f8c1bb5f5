import ./genealogy { branch_of, wordings_of, wordings_to, words_of }
import ./samples { goldfish, noisy_goldfish, shortened }
import ./story { Story }

// A branch's words, and then how many homes have it now, and how many are in its family.
fn row(branch: Size, listed: Listing, timeline: Timeline) -> Text {
  words = shortened(words_of(branch, timeline))
  "{words} {listed.census.homes[branch]} / {listed.census.families[branch]}"
}

// The chosen branch's row, and then its children's.
fn rows(chosen: Size, timeline: Timeline, now: Time) -> List<Text> {
  listed = listing(chosen, timeline, now) else return []
  ([chosen] + listed.children).map(branch => row(branch, listed, timeline))
}

test "the truth is born alone, and its children come largest first, with ties to the older" {
  timeline = goldfish()
  expect rows(truth, timeline, 1499) == []
  expect rows(truth, timeline, 1500) == ["… has bought a second goldfish. 1 / 1"]

  later = rows(truth, timeline, 60_000)
  expect later.size == 16
  expect later[..3] == [
    "… has bought a second goldfish. 262 / 738",
    "… is hiding a second goldfish. 133 / 150",
    "The baker in the basement has bought a second goldfish. 83 / 83",
  ]
  expect later[13..15]
    == ["… has bought two goldfish. 2 / 2", "… has bought a second-hand goldfish. 2 / 2"]
  expect listing(truth, timeline, 60_000) is some(listed)
    and listed.children[12..14].map(it => timeline.birth_of(it).ends) == [53_547, 55_883]
}

test "two branches that have one wording are counted apart" {
  timeline = goldfish()
  all = rows(truth, timeline, 609_061)
  expect all.size == 20
  expect all[..2] == [
    "… has bought a second goldfish. 567 / 39999",
    "… has borrowed a second goldfish. 547 / 31940",
  ]

  words = "The dressmaker in the bottom drawer has borrowed a haunted shark."
  expect rows(branch_of(32_553, 609_061, timeline), timeline, 609_061)[0] == "{words} 234 / 276"
  expect rows(branch_of(28_632, 609_061, timeline), timeline, 609_061)[0] == "{words} 257 / 257"
}

test "a rewind finds the nearest ancestor that has been born, or else the truth" {
  timeline = goldfish()
  branch = branch_of(11_915, 60_000, timeline)
  parent = timeline.genealogy.branches[branch].parent
  expect [58_286, 58_285, 35_474, 35_473, 0].map(now => nearest_born(branch, timeline, now))
    == [branch, parent, parent, truth, truth]
}

// A branch as README.md describes it, worked out from the threads alone.
data Model { wordings: List<Story>, born: Time, homes: Int = 0 }

fn models_at(now: Time, timeline: Timeline) -> List<Model> {
  var models = Map<List<Story>, Model>(), last_heard = Map<Int, (Time, List<Story>)>()
  for position, telling in timeline.tellings() {
    if telling.ends > now { continue }

    wordings = wordings_to(position, timeline)
    edit model = models.get_or_insert(wordings, Model { wordings, born: telling.ends })
    model.born = min(model.born, telling.ends)
    if (last_heard.get(telling.listener)?.0 else 0) <= telling.ends {
      last_heard[telling.listener] = (telling.ends, wordings)
    }
  }

  for _, (_, wordings) in last_heard {
    if edit models.get(wordings) is some(model) { model.homes += 1 }
  }

  models.values()
}

fn begins_with(wordings: [Story], start: [Story]) -> Bool {
  wordings.size >= start.size and wordings[..start.size] == start
}

fn family_size(head: Model, models: [Model]) -> Int {
  models.sum(it => if begins_with(it.wordings, head.wordings) { it.homes } else { 0 })
}

test "every branch's listing agrees with a plain reading of the threads" {
  set_time_limit(4m)
  timeline = if each(false, true) { noisy_goldfish() } else { goldfish() }
  now = each(1499, 60_000, timeline.arrival().ends - 20_000, timeline.ends)
  models = models_at(now, timeline)
  for chosen in 0..timeline.genealogy.branches.size {
    own = wordings_of(chosen, timeline)
    listed = listing(chosen, timeline, now) else {
      expect models.all(it => it.wordings != own)
      continue
    }

    line = models.filter(it => begins_with(own, it.wordings)).sorted_by(it => it.wordings.size)
    children = models
      .filter(it => it.wordings.size == own.size + 1 and begins_with(it.wordings, own))
      .sorted_by(it => (-family_size(it, models), it.born))
    Census { homes, families } = listed.census
    expect (listed.line + listed.children).map(
      it => (wordings_of(it, timeline), homes[it], families[it])
    ) == (line + children).map(it => (it.wordings, it.homes, family_size(it, models)))
  }
}
