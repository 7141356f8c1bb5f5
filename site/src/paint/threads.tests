import test_tabs { BrowserTab, css }
import ../camera { window_center }
import ../looking { brightness, color_at, look, open_city, seek, start_goldfish_from_afar }
import ../pointing { home_window, hover_at }
import ../samples { bakers_floor, sentence, whole_city }

with test_tabs

// The brightness of every tenth window of a chain, apart from those inside the rings at its ends.
fn samples(tab: BrowserTab, chain: [Telling]) -> List<Int> {
  (city, camera) = (City(1), whole_city())
  chain[20..chain.size - 15].chunks(10)
    .map(part => brightness(color_at(tab, camera, window_center(city.address(part[0].listener)))))
}

test "the winning chain glows at the end, and its versions are listed" {
  set_time_limit(16m)
  tab = open_city()
  timeline = start_goldfish_from_afar(tab)
  seek(tab, timeline.ends)
  look(tab)
  for level in samples(tab, timeline.winning_chain) { expect level > 235 }

  var versions = List<Text>()
  for telling in timeline.winning_chain {
    words = sentence(telling.story, bakers_floor())
    if versions.last() != words { versions.push(words) }
  }

  expect tab.texts(css(".lineage q")) == versions
  expect versions.size >= 6 and tab.count(css(".pin")) == versions.size - 1
}

test "a thread leads from the window under the pointer back to the start" {
  set_time_limit(16m)
  tab = open_city()
  rumour = start_goldfish_from_afar(tab).rumour
  seek(tab, rumour.race_begins)
  hover_at(tab, home_window(rumour.ledger.tellings[30_000].listener))
  look(tab)
  for level in samples(tab, rumour.ledger.chain_to(30_000)) { expect level > 210 }
}
