import test_tabs { BrowserTab, css }
import ../city { City }
import ../director
import ../looking { hue_error, look, open_city, seek, start_goldfish_from_afar }
import ../pointing { click_at, home_window }
import ../samples { baker, default_screen, window_of }
import ../tuba { Tuba }

test "a click on a dark window starts a tuba, which changes the rest of the rumour" with test_tabs {
  set_time_limit(16m)
  (tab, city, player) = (open_city(), City(1), baker - 3)
  close = director.close_up(baker, city, default_screen)
  quiet = start_goldfish_from_afar(tab)
  tab.click("Follow the story")
  seek(tab, 1000)
  click_at(tab, home_window(player, camera: close))
  seek(tab, 1000)
  look(tab)
  bell = looking.color_at(tab, close, window_of(player) + vec2(0.18, -0.28))
  expect bell.r > 220 and hue_error(bell, 50) < 15

  noisy = quiet.with_tuba(Tuba { player, begins: 1000 }, city)
  seek(tab, noisy.ends)
  expect noisy.version_count(noisy.ends) != quiet.version_count(quiet.ends)
  expect tab.texts(css(".tally span"))
    == ["40,000 of 40,000 homes", "{noisy.version_count(noisy.ends)} versions"]
}
