import ./city { City }
import ./ledger { Time }
import ./network { Home }
import ./samples { goldfish, noisy_goldfish, sentence }
import ./timeline { Timeline }
import ./tuba { Tuba }

// A branch as README.md defines it: the wordings along a telling's thread.
pub fn wordings_to(position: Size, timeline: Timeline) -> List<Story> {
  var wordings = List<Story>()
  for telling in timeline.rumour.ledger.chain_to(position) {
    if wordings.last() != telling.story { wordings.push(telling.story) }
  }

  wordings
}

// The wordings from the truth down to a branch, going by its parents.
pub fn wordings_of(branch: Size, timeline: Timeline) -> List<Story> {
  own = timeline.birth_of(branch).story
  if branch == truth { return [own] }

  wordings_of(timeline.genealogy.branches[branch].parent, timeline) + [own]
}

pub fn branch_of(home: Home, now: Time, timeline: Timeline) -> Size {
  timeline.branch_at(home, now) else panic("the window is dark")
}

pub fn words_of(branch: Size, timeline: Timeline) -> Text {
  sentence(timeline.birth_of(branch).story, 13)
}

test "there's one branch for each run of wordings, born when a home first finishes hearing it" {
  set_time_limit(4m)
  timeline = if each(false, true) { noisy_goldfish() } else { goldfish() }
  var births = Map<List<Story>, Telling>()
  for position, telling in timeline.tellings() {
    wordings = wordings_to(position, timeline)
    expect wordings_of(timeline.genealogy.branch_of[position], timeline) == wordings
    edit birth = births.get_or_insert(wordings, telling)
    if telling.ends < birth.ends { birth = telling }
  }

  expect timeline.genealogy.branches.size == births.size
  for branch in 0..births.size {
    expect births.get(wordings_of(branch, timeline)) == timeline.birth_of(branch)
  }
}

test "the truth is born next door" {
  birth = goldfish().birth_of(truth)
  expect (birth.listener, birth.ends, birth.hue) == (19_999, 1500, 40)
}

test "the same mishearing of the same branch, made twice, is one branch" {
  timeline = goldfish()
  branch = branch_of(34_037, 60_000, timeline)
  expect words_of(branch, timeline)
    == "The baker on the thirteenth floor is hiding a second goldfish."
  for home in [34_037, 25_662] {
    position = timeline.latest_heard(home, 60_000) else panic("they have heard")
    expect timeline.tellings()[timeline.tellings()[position].source].story == Story {}
    expect branch_of(home, 60_000, timeline) == branch
  }

  expect (timeline.birth_of(branch).listener, timeline.birth_of(branch).ends) == (34_037, 35_474)
}

test "one wording reached through different wordings is two branches" {
  timeline = goldfish()
  branches = timeline.genealogy.branches
  expect timeline.version_count(609_061) == 326
  expect branches.count(it => timeline.tellings()[it.birth].ends <= 609_061) == 356

  for (home, ending) in [(32_553, "a hundred sharks."), (28_632, "a haughty shark.")] {
    branch = branch_of(home, 609_061, timeline)
    expect words_of(branch, timeline)
      == "The dressmaker in the bottom drawer has borrowed a haunted shark."
    expect words_of(branches[branch].parent, timeline).ends_with(ending)
  }
}

test "a tuba renumbers no branch that has been born, even after a rewind" {
  set_time_limit(2m)
  city = City(1)
  var before = goldfish()
  for now in [60_000, 300_000, 150_000, 1500, 500_000] {
    player = before.tellings().first_where(it => it.begins > now)?.listener else panic("too late")
    since = before.with_tuba(Tuba { player, begins: now }, city)
    expect since.genealogy != before.genealogy
    for number, branch in before.genealogy.branches {
      if before.birth_of(number).ends <= now {
        expect since.genealogy.branches[number] == branch
        expect since.birth_of(number) == before.birth_of(number)
      }
    }

    before = since
  }
}
