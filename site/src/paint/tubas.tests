import test_tabs { css }
import ../city { City }
import ../director
import ../looking {
  baker, click_at, hue_error, look, open_city, screen, seek, start_rumour, window_of,
}
import ../luck { Tuba }
import ../story { Story }
import ../timeline { Timeline }

test "a click on a dark window starts a tuba, which changes the rest of the rumour" with test_tabs {
  set_time_limit(16m)
  (tab, city, player) = (open_city(), City(1), baker - 3)
  close = director.close_up(baker, city, screen)
  quiet = start_rumour(tab)
  tab.click("Follow the story")
  seek(tab, 1000)
  click_at(tab, close, window_of(player))
  seek(tab, 1000)
  look(tab)
  bell = looking.color_at(tab, close, window_of(player) + vec2(0.18, -0.28))
  expect bell.r > 220 and hue_error(bell, 50) < 15

  noisy =
    Timeline(city, baker, Story {}, 0, tubas: [Tuba { at: city.address(player), begins: 1000 }])
  seek(tab, noisy.ends)
  expect noisy.version_count(noisy.ends) != quiet.version_count(quiet.ends)
  expect tab.texts(css(".tally span"))
    == ["40,000 of 40,000 homes", "{noisy.version_count(noisy.ends)} versions"]
}
