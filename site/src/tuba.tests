// What the page says about tubas. Their rules are tested in rumour.tests and timeline.tests.
import shading { vec2 }
import test_tabs { BrowserTab, css }
import ./city { City }
import ./director
import ./gossip { draw_mishearing }
import ./looking {
  color_at, ending, follow_goldfish_on_laptop, look, open_city, seek, show_whole_city,
  start_goldfish_from_afar,
}
import ./luck { Luck }
import ./pointing { click_at, home_window, hover_at, tap_at, window_from_afar }
import ./samples { baker, default_screen, laptop, window_of }
import ./story { Story }
import ./tree { chosen_row, rows }

with test_tabs

test "the tuba's hint gives the odds that people near one really have" {
  set_time_limit(16m)
  (city, secret, tries) = (City(1), Story {}, 3000)
  tubas = [Tuba { player: baker, begins: 0 }]
  var luck = Luck(city.plan.addresses, 1), misheard = 0
  for _ in 0..tries {
    mishearing = draw_mishearing(baker + 1, baker + 2, 0, secret, secret, tubas, edit luck)
    if mishearing is not none { misheard += 1 }
  }

  odds = ["one", "two", "three", "four", "five"][(tries + misheard / 2) / misheard - 1]
  tab = open_city()
  _ = start_goldfish_from_afar(tab)
  hover_at(tab, home_window(9000))
  expect tab.has_text(css("#reading small"), "one in {odds} nearby will mishear")
}

// The tally, the caption and what's being overheard.
fn commentary(tab: BrowserTab) -> List<Text> {
  tab.texts(css(".tally span, .narration p, #overheard"))
}

test "tubas leave what the page has said alone, even after a rewind" {
  set_time_limit(16m)
  (tab, city) = (open_city(), City(1))
  var expected = start_goldfish_from_afar(tab), said = Map<Int, List<Text>>()
  for now in [40_000, 200_000, 100_000] {
    seek(tab, now)
    said[now] = commentary(tab)
    player =
      expected.tellings().first_where(it => it.begins > now)?.listener else panic("nobody is left")
    click_at(tab, home_window(player))
    expect commentary(tab) == said.get(now)
    expected = expected.with_tuba(Tuba { player, begins: now }, city)
  }

  for now in [40_000, 100_000] {
    seek(tab, now)
    expect commentary(tab) == said.get(now)
  }

  // Neither a lit window nor the subject's starts one.
  click_at(tab, home_window(baker))
  lit = expected.tellings().last_where(it => it.ends <= 100_000)?.listener
    else panic("nobody has heard")
  click_at(tab, home_window(lit))

  seek(tab, expected.ends)
  expect tab.texts(css(".tally span"))
    == ["40,000 of 40,000 homes", "{expected.version_count(expected.ends).with_commas()} versions"]
}

const busy = "Too busy with the tuba to pass it on."

test "a player's bubble says that they're too busy, from when they hear until the race" {
  set_time_limit(16m)
  (tab, player) = (open_city(), 10_494)
  noisy = start_goldfish_from_afar(tab).with_tuba(Tuba { player, begins: 60_000 }, City(1))
  seek(tab, 60_000)
  hover_at(tab, home_window(player))
  expect tab.texts(css("#reading small")) == [
    "Click to start their tuba practice. They’ll be too busy to gossip, and one in three nearby will mishear.",
  ]
  click_at(tab, home_window(player))
  tab.click("Family tree")
  expect rows(tab)[0] == "… has bought a second goldfish. 262 / 738"
  tab.click("Close")

  hover_at(tab, home_window(player))
  seek(tab, 62_237)
  expect tab.texts(css("#reading")) == ["Hasn’t heard a thing."]
  for now in [noisy.rumour.race_begins - 1, noisy.rumour.race_begins, 62_238] {
    seek(tab, now)
    expect tab.texts(css("#reading q"))
      == ["The baker on the thirteenth floor has bought a second goldfish."]
    expect tab.texts(css("#reading small")).has(busy) == (now < noisy.rumour.race_begins)
    expect tab.texts(css("#reading .hint")) == ["Click to open its family tree."]
  }

  // Whoever told them has no tuba.
  hover_at(tab, home_window(11_098))
  expect tab.count(css("#reading q")) == 1 and not tab.has_text(css("#reading"), busy)
  click_at(tab, home_window(player))
  expect chosen_row(tab).starts_with("… has bought a second goldfish.")
}

test "a tuba still begins at its own time when another is started after a rewind" {
  set_time_limit(16m)
  tab = follow_goldfish_on_laptop(60_000)
  show_whole_city(tab)
  click_at(tab, window_from_afar(10_494, laptop))
  expect ending(tab) == 892_947

  seek(tab, 30_000)
  click_at(tab, window_from_afar(34_037, laptop))
  expect ending(tab) == 882_976
  seek(tab, 882_976)
  expect tab.texts(css(".tally span")) == ["40,000 of 40,000 homes", "511 versions"]

  for now in [59_999, 60_000] {
    seek(tab, now)
    hover_at(tab, window_from_afar(10_494, laptop))
    expect tab.texts(css("#reading q"))
      == ["The duchess on the thirteenth floor has bought a second goldfish."]
    expect tab.texts(css("#reading small")).has(busy) == (now == 60_000)
  }
}

test "two taps each start two tubas, and a rewind takes both away" {
  set_time_limit(16m)
  tab = open_city(has_touch_screen: true)
  players: List<Home> = [10_494, 33_971]
  _ = start_goldfish_from_afar(tab)
  seek(tab, 60_000)
  for player in players {
    for _ in 0..2 { tap_at(tab, home_window(player)) }
    expect tab.texts(css("#reading")) == ["Hasn’t heard a thing."]
  }

  seek(tab, 61_225)
  expect tab.texts(css("#reading q"))
    == ["The baker on the thirteenth floor is juggling a second goldfish."]
  expect tab.texts(css("#reading small")).has(busy)

  seek(tab, 59_999)
  expect tab.has_text(
    css("#reading"),
    "Tap twice to start their tuba practice. They’ll be too busy",
  )
  tap_at(tab, home_window(players[0]))
  expect tab.has_text(
    css("#reading"),
    "Tap again to start their tuba practice. They’ll be too busy",
  )
}

test "a player who gives in loses their tuba and that line together" {
  set_time_limit(16m)
  (tab, witness) = (open_city(), baker - 1)
  close = director.close_up(baker, City(1), default_screen)
  _ = start_goldfish_from_afar(tab)
  tab.click("Follow the story")
  seek(tab, 1000)
  click_at(tab, home_window(witness, camera: close))
  for now in [6499, 6500] {
    seek(tab, now)
    look(tab)

    // This is on the bell's rim, and off the lamp, which is gold too.
    rim = color_at(tab, close, window_of(witness) + vec2(0.27, -0.29))
    expect (rim.g > 200, tab.has_text(css("#reading"), busy)) == (now < 6500, now < 6500)
  }
}
