import test_tabs { BrowserTab, css }
import ../city { City }
import ../director
import ../looking {
  baker, click_at, hue_error, look, open_city, screen, seek, start_rumour, whole_city, window_of,
}
import ../luck { Tuba }

test "a click on a dark window starts a tuba, which changes the rest of the rumour" with test_tabs {
  set_time_limit(16m)
  (tab, city, player) = (open_city(), City(1), baker - 3)
  close = director.close_up(baker, city, screen)
  quiet = start_rumour(tab)
  tab.click("Follow the story")
  seek(tab, 1000)
  click_at(tab, close, window_of(player))
  seek(tab, 1000)
  look(tab)
  bell = looking.color_at(tab, close, window_of(player) + vec2(0.18, -0.28))
  expect bell.r > 220 and hue_error(bell, 50) < 15

  noisy = quiet.with_tuba(Tuba { player, begins: 1000 }, city)
  seek(tab, noisy.ends)
  expect noisy.version_count(noisy.ends) != quiet.version_count(quiet.ends)
  expect tab.texts(css(".tally span"))
    == ["40,000 of 40,000 homes", "{noisy.version_count(noisy.ends)} versions"]
}

// The tally, the caption and what's being overheard.
fn commentary(tab: BrowserTab) -> List<Text> {
  tab.texts(css(".tally span, .narration p, #overheard"))
}

test "tubas leave what the page has said alone, even after a rewind" with test_tabs {
  set_time_limit(16m)
  (tab, city) = (open_city(), City(1))
  var expected = start_rumour(tab), said = Map<Int, List<Text>>()
  for now in [40_000, 200_000, 100_000] {
    seek(tab, now)
    said[now] = commentary(tab)
    player =
      expected.tellings().first_where(it => it.begins > now)?.listener else panic("nobody is left")
    click_at(tab, whole_city(), window_of(player))
    expect commentary(tab) == said.get(now)
    expected = expected.with_tuba(Tuba { player, begins: now }, city)
  }

  for now in [40_000, 100_000] {
    seek(tab, now)
    expect commentary(tab) == said.get(now)
  }

  // Neither a lit window nor the subject's starts one.
  click_at(tab, whole_city(), window_of(baker))
  lit = expected.tellings().last_where(it => it.ends <= 100_000)?.listener
    else panic("nobody has heard")
  click_at(tab, whole_city(), window_of(lit))

  seek(tab, expected.ends)
  expect tab.texts(css(".tally span"))
    == ["40,000 of 40,000 homes", "{expected.version_count(expected.ends).with_commas()} versions"]
}
