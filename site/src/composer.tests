import test_tabs { css }
import ./looking { open_city }

with test_tabs

test "the viewer words the secret" {
  set_time_limit(16m)
  tab = open_city()
  tab.click("Choose one for me")
  tab.type("Who", "duchess")
  tab.type("How many", "forty")
  tab.type("Of what", "geese")
  tab.type("Did what", "is knitting")
  tab.click("Let it slip")
  expect tab.texts(css(".lineage q")) == ["The duchess on the ninth floor is knitting forty geese."]
}

test "the secret can be shuffled, and the window changed" {
  set_time_limit(16m)
  tab = open_city()
  tab.click("Choose one for me")
  tab.click("Another secret")
  expect ["Who", "Did what", "How many", "Of what"].any(name => tab.value(name) != "0")

  tab.click("Another window")
  expect tab.is_visible("Choose a window, and give its tenant a small secret.")
}

test "a window can be chosen with the keys" {
  set_time_limit(16m)
  tab = open_city()
  tab.press_in(css("canvas"), "left")
  tab.press("enter")
  expect tab.is_visible("Who lives here, and what are they keeping quiet?")
}
