import test_tabs { BrowserTab, css, wait }
import ./camera { Camera, window_center }
import ./city { City }
import ./looking { brightness, color_at, look, open_city, seek }
import ./pointing { city_point, click_at, home_window }
import ./samples { baker, default_screen }
import ./vocabulary { floor_name }

with test_tabs

fn seed_shown_by(tab: BrowserTab) -> u32 {
  seed = tab.address().strip_prefix("/?city=")?.to_int() else panic("no seed")
  u32.of(seed) else panic("a bad seed")
}

// Knows the city by the floors that a few of its windows are on.
fn expect_fresh_city(tab: BrowserTab, seed: u32) {
  expect tab.is_visible("Choose one for me") and tab.count(css(".tally, .bubble, .pin")) == 0

  wait(8s)
  city = City(seed)
  camera = Camera.whole_city(city.height(), default_screen)
  for home in [9000, 25_000, 39_000] {
    click_at(tab, city_point(window_center(city.address(home)), camera: camera))
    expect tab.is_visible("on the {floor_name(city.floor_of(home))} floor")
    tab.click("Another window")
  }
}

fn expect_lights_out(tab: BrowserTab, seed: u32) {
  wait(8s)
  look(tab)
  city = City(seed)
  camera = Camera.whole_city(city.height(), default_screen)
  for home in 1000..20_000 by 1000 {
    expect brightness(color_at(tab, camera, window_center(city.address(home)))) < 110
  }
}

fn light_the_city(tab: BrowserTab) {
  tab.click("Choose one for me")
  tab.click("Let it slip")
  seek(tab, 500_000)
}

test "Back undoes another city, and Forward returns to it, each with its lights out" {
  set_time_limit(16m)
  tab = open_city(address: "/?city=42")
  tab.click("Another city")
  other = seed_shown_by(tab)
  light_the_city(tab)

  tab.back()
  expect tab.address() == "/?city=42"
  expect_lights_out(tab, 42)
  expect_fresh_city(tab, 42)

  tab.forward()
  expect_lights_out(tab, other)
  expect_fresh_city(tab, other)
}

type Move = another_by_mouse | another_by_key | back | forward | choose | play

test "however the viewer moves through the history, they get that entry's city afresh" {
  set_time_limit(16m)
  tab = open_city()
  var seeds: List<u32> = [1], place = 0
  moves: List<Move> = [
    :another_by_key, :another_by_key, :choose, :back, :play, :back, :play, :forward,
    :another_by_mouse, :back, :choose, :forward,
  ]

  for move in moves {
    match move {
      :another_by_mouse | :another_by_key => {
        if move == :another_by_key {
          tab.press_in("Another city", "enter")
        } else {
          tab.click("Another city")
        }

        place += 1
        seeds = seeds[..place] + [seed_shown_by(tab)]
      }
      :back => {
        tab.back()
        place -= 1
      }
      :forward => {
        tab.forward()
        place += 1
      }
      :choose => tab.click("Choose one for me")
      :play => light_the_city(tab)
    }

    expect tab.address() == (if place == 0 { "/" } else { "/?city={seeds[place]}" })
    if move is :back | :forward { expect_fresh_city(tab, seeds[place]) }
  }
}

test "Back from a city whose address was typed in finds the lights out too" {
  set_time_limit(16m)
  tab = open_city(address: "/?city=42")
  light_the_city(tab)
  tab.visit("/?city=7")
  tab.back()
  wait(1s)
  expect_fresh_city(tab, 42)
}

fn has_notice(tab: BrowserTab) -> Bool {
  tab.is_visible("There’s no such city, so here is city 1.")
}

test "a bad seed shows city 1 and says so, until a window is chosen" {
  set_time_limit(16m)
  tab = open_city(address: each("/?city=banana", "/?city=-1", "/?city=", "/?city=4294967296"))
  expect has_notice(tab)

  click_at(tab, home_window(baker))
  expect tab.is_visible("on the thirteenth floor") and not has_notice(tab)
  tab.click("Another window")
  expect not has_notice(tab)
}

test "the notice is for just those addresses that name a city and get another" {
  set_time_limit(16m)
  tab = open_city()
  for query in ["", "?town=banana", "?city=0", "?city=1", "?city=007", "?city=4294967295"] {
    tab.visit("/{query}")
    expect (query, has_notice(tab)) == (query, false)
  }

  for name in ["", "=1.5", "=1e3", "=0x10", "=12abc", "=%2012", "=-5", "=99999999999999999999"] {
    tab.visit("/?city{name}")
    expect (name, has_notice(tab)) == (name, true)
  }
}

test "the notice goes with another city, and Back brings it back" {
  set_time_limit(16m)
  tab = open_city(address: "/?city=banana")
  tab.click("Another city")
  expect not has_notice(tab)

  tab.back()
  expect has_notice(tab)
  expect_fresh_city(tab, 1)
  expect not has_notice(tab)
}
