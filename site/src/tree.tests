import test_tabs { BrowserTab, css, wait }
import ./looking {
  follow_goldfish_resized_to, grown, is_within, open_city, resize_to, seek,
  start_goldfish_from_afar,
}
import ./pointing { click_at, home_window }
import ./samples { shortened, sideways_phone, supported_screens, upright_phone }

with test_tabs

pub fn rows(tab: BrowserTab) -> List<Text> { tab.texts(css("[role=treeitem]")).map(shortened) }

pub fn chosen_row(tab: BrowserTab) -> Text {
  shortened(tab.texts(css("[aria-selected=true]")).join(", "))
}

pub fn row_showing(words: Str) -> Text { css("[role=treeitem]", showing: words) }

// The row that the keys are on.
fn focused_row(tab: BrowserTab) -> Text {
  expect tab.is_focused("Branches")
  id = tab.attribute("Branches", "aria-activedescendant") else panic("no row has the focus")
  shortened(tab.texts(css("#{id} q")).join(", "))
}

pub fn is_open(tab: BrowserTab) -> Bool { tab.count(css(".family")) == 1 }

test "the tree opens at the truth, and follows Time" {
  set_time_limit(16m)
  tab = open_city()
  expect not tab.is_visible("Family tree")
  _ = start_goldfish_from_afar(tab)
  seek(tab, 1499)
  tab.click("Family tree")
  expect tab.is_visible("Nobody has heard yet.") and rows(tab) == []

  seek(tab, 1500)
  expect rows(tab) == ["… has bought a second goldfish. 1 / 1"]
  expect not tab.is_visible("Nobody has heard yet.")

  seek(tab, 60_000)
  expect rows(tab).size == 16 and tab.count(css(".child")) == 15
  expect chosen_row(tab) == "… has bought a second goldfish. 262 / 738"
  expect rows(tab)[1..3] == [
    "… is hiding a second goldfish. 133 / 150",
    "The baker in the basement has bought a second goldfish. 83 / 83",
  ]
  expect rows(tab)[13..15]
    == ["… has bought two goldfish. 2 / 2", "… has bought a second-hand goldfish. 2 / 2"]
  expect tab.texts(css(".family mark"))[..2] == ["is hiding", "in the basement"]

  seek(tab, 609_061)
  expect tab.texts(css(".tally span")) == ["39,999 of 40,000 homes", "326 versions"]
  expect rows(tab).size == 20
  expect rows(tab)[..2] == [
    "… has bought a second goldfish. 567 / 39,999",
    "… has borrowed a second goldfish. 547 / 31,940",
  ]
}

test "a rewind past a branch's birth chooses an ancestor, for good" {
  set_time_limit(16m)
  tab = open_city()
  _ = start_goldfish_from_afar(tab)
  seek(tab, 60_000)
  tab.click("Family tree")
  tab.click(row_showing("is hiding a second"))
  tab.click(row_showing("is hiding a hundred"))

  for (now, row, children) in [
    (58_286, "… is hiding a hundred goldfish. 1 / 1", 0),
    (58_285, "… is hiding a second goldfish. 117 / 128", 1),
    (35_473, "… has bought a second goldfish. 84 / 93", 3),
    (60_000, "… has bought a second goldfish. 262 / 738", 15),
  ] {
    seek(tab, now)
    expect (chosen_row(tab), tab.count(css(".child"))) == (row, children)
  }

  tab.click(row_showing("is hiding a second"))
  seek(tab, 911_540)
  tab.click("Watch again")
  expect tab.is_visible("Nobody has heard yet.")
  seek(tab, 60_000)
  expect chosen_row(tab).starts_with("… has bought a second goldfish.")
}

test "the keys choose any row, and stay with their branch as the rows change order" {
  set_time_limit(16m)
  tab = open_city()
  _ = start_goldfish_from_afar(tab)
  seek(tab, 60_000)
  tab.press_in("Family tree", "enter")
  tab.press_in("Play", "enter")
  tab.focus("Branches")
  tab.press("down")
  expect focused_row(tab) == "… is hiding a second goldfish."

  wait(30s)
  expect rows(tab)[1].starts_with("… has borrowed a second goldfish.")
  expect focused_row(tab) == "… is hiding a second goldfish."
  tab.press("enter")
  expect chosen_row(tab).starts_with("… is hiding a second goldfish.")
  expect focused_row(tab) == "… is hiding a second goldfish."

  // No key folds the rows away.
  tab.press("left")
  expect tab.count(css(".child")) > 0
  tab.press("home")
  tab.press("left")
  expect tab.count(css(".child")) > 0
  tab.press("space")
  expect chosen_row(tab).starts_with("… has bought a second goldfish.")

  tab.press("escape")
  expect not is_open(tab) and tab.is_focused("Family tree")
}

test "opening doesn't pause, and Close, Escape, a new secret or another city closes it" {
  set_time_limit(16m)
  tab = open_city("/?city=2")
  tab.click("Another city")
  for way in ["Close", "escape", "New secret", "back"] {
    if tab.is_visible("Choose one for me") {
      tab.click("Choose one for me")
      tab.click("Let it slip")
    }

    expect not is_open(tab)
    tab.click("Family tree")
    before = tab.value("Time")
    wait(2s)
    expect is_open(tab) and tab.value("Time") != before

    match way {
      "escape" => tab.press_in(css("canvas"), "escape")
      "back" => tab.back()
      else => tab.click(way)
    }

    expect not is_open(tab)
  }

  tab.click("Choose one for me")
  tab.click("Let it slip")
  expect not is_open(tab)
}

test "on any screen, the tree replaces the list and its pins, and every row can be reached" {
  set_time_limit(16m)
  (tab, _) = follow_goldfish_resized_to(each(supported_screens))
  seek(tab, 911_540)
  expect tab.count(css(".pin")) == 11
  tab.click("Family tree")
  wait(1s)
  expect tab.count(css(".lineage, .pin, .leader")) == 0
  expect chosen_row(tab) == "… has bought a second goldfish. 473 / 40,000"

  (panel, list) = (tab.bounding_box(css(".narration")), tab.bounding_box("Branches"))
  expect is_within(list, panel) and is_within(panel, tab.bounding_box(css("canvas")))
  for other in tab.bounding_boxes(css(".controls, .zoom-corner > *")) {
    expect not panel.overlaps(other)
  }

  tab.focus("Branches")
  for _ in 0..19 {
    tab.press("down")
    wait(200ms)
    expect is_within(tab.bounding_box(css(".is-current")), grown(list, 1))
  }

  expect focused_row(tab) == "… has bought a hundred goldfish."
  tab.press("home")
  tab.scroll_by("Branches", 0.0, 5000.0)
  wait(1s)
  expect is_within(tab.bounding_box(css(".last")), grown(list, 1))
  tab.click(css(".last"))
  expect chosen_row(tab).starts_with("… has bought a hundred goldfish.")
}

test "the list stays where it has been scrolled while the rumour plays" {
  set_time_limit(16m)
  (tab, _) = follow_goldfish_resized_to(sideways_phone)
  seek(tab, 60_000)
  tab.click("Family tree")
  tab.click("Play")
  tab.scroll_by("Branches", 0.0, 400.0)
  wait(10s)
  expect not tab.bounding_box("Branches").overlaps(tab.bounding_box(css("[aria-selected=true]")))
}

test "a touch screen's larger controls keep clear of the tree, and a finger can choose a row" {
  set_time_limit(16m)
  tab = open_city(has_touch_screen: true)
  _ = start_goldfish_from_afar(tab)
  seek(tab, 911_540)
  tab.tap("Family tree")
  for size in [sideways_phone, upright_phone] {
    resize_to(tab, size)
    wait(1s)
    for other in tab.bounding_boxes(css(".controls, .zoom-corner > *")) {
      expect not tab.bounding_box(css(".narration")).overlaps(other)
    }
  }

  tab.scroll_by("Branches", 0.0, 5000.0)
  wait(1s)
  tab.tap(css(".last"))
  expect chosen_row(tab).starts_with("… has bought a hundred goldfish.")
}

test "a branch that no home has any longer stays chosen" {
  set_time_limit(16m)
  tab = open_city()
  _ = start_goldfish_from_afar(tab)
  seek(tab, 609_061)
  click_at(tab, home_window(13_667))
  words = "The banker in the revolving door is serenading two goldfinches."
  expect chosen_row(tab) == "{words} 1 / 1"

  seek(tab, 911_540)
  expect chosen_row(tab) == "{words} 0 / 0"
  expect rows(tab)[0] == "… has bought a second goldfish. 473 / 40,000"
}
