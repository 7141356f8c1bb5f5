import test_tabs { css, wait }
import ./looking { baker, open_city, point_at, seek, start_rumour, whole_city, window_of }

with test_tabs

test "pointing at a window reads its version" {
  set_time_limit(4m)
  tab = open_city()
  tellings = start_rumour(tab).rumour.ledger.tellings
  seek(tab, tellings[20_000].ends + 10_000)

  for position in [0, 1, 9000, 20_000] {
    point_at(tab, whole_city(), window_of(tellings[position].listener))
    expect tab.texts(css("#reading q"))
      == [vocabulary.sentence(tellings[position].story, looking.bakers_floor())]
  }

  point_at(tab, whole_city(), window_of(tellings[0].listener))
  expect tab.texts(css("#reading small")) == ["Saw it with their own eyes."]
  point_at(tab, whole_city(), window_of(tellings[1].listener))
  expect tab.texts(css("#reading small"))
    == ["Heard over the balcony, 1 retelling from the start. True details: 5 of 5."]
  point_at(tab, whole_city(), window_of(tellings[39_000].listener))
  expect tab.has_text(css("#reading"), "Hasn’t heard a thing.")
  point_at(tab, whole_city(), window_of(baker))
  expect tab.texts(css("#reading")) == ["The baker suspects nothing."]
  point_at(tab, whole_city(), vec2(380, -170))
  expect tab.count(css("#reading")) == 0
}
