import test_tabs { css, wait }
import ./looking { ending, open_city, seek }
import ./pointing { click_at, window_from_afar }
import ./samples { baker, laptop }

with test_tabs

test "the viewer words the secret" {
  set_time_limit(16m)
  tab = open_city()
  tab.click("Choose one for me")
  tab.type("Who", "duchess")
  tab.type("How many", "forty")
  tab.type("Of what", "geese")
  tab.type("Did what", "is knitting")
  tab.click("Let it slip")
  expect tab.texts(css(".lineage q")) == ["The duchess on the ninth floor is knitting forty geese."]
}

test "the secret can be shuffled, and the window changed" {
  set_time_limit(16m)
  tab = open_city()
  tab.click("Choose one for me")
  tab.click("Another secret")
  expect ["Who", "Did what", "How many", "Of what"].any(name => tab.value(name) != "0")

  tab.click("Another window")
  expect tab.is_visible("Choose a window, and give its tenant a small secret.")
}

test "a window can be chosen with the keys" {
  set_time_limit(16m)
  tab = open_city()
  tab.press_in(css("canvas"), "left")
  tab.press("enter")
  expect tab.is_visible("Who lives here, and what are they keeping quiet?")
}

test "the same window and secret play out differently the second time" {
  set_time_limit(16m)
  tab = open_city(size: laptop)
  click_at(tab, window_from_afar(baker, laptop))
  tab.click("Another window")
  wait(8s)
  click_at(tab, window_from_afar(baker, laptop))
  tab.click("Let it slip")
  expect ending(tab) == 898_421

  seek(tab, 898_421)
  expect tab.texts(css(".tally span")) == ["40,000 of 40,000 homes", "343 versions"]
  expect tab.texts(css(".mishearings q")).last()
    == "The admiral from the seashore has buttered a secret swordfish."
}
