import test_tabs { css }
import ./city { City }
import ./director
import ./looking { baker, open_city, point_at, seek, start_rumour, whole_city, window_of }
import ./story

with test_tabs

test "pointing at a window reads its version" {
  set_time_limit(16m)
  tab = open_city()
  tellings = start_rumour(tab).rumour.ledger.tellings
  seek(tab, tellings[20_000].ends + 10_000)

  for position in [0, 1, 9000, 20_000] {
    point_at(tab, whole_city(), window_of(tellings[position].listener))
    expect tab.texts(css("#reading q"))
      == [looking.sentence(tellings[position].story, looking.bakers_floor())]
  }

  point_at(tab, whole_city(), window_of(tellings[0].listener))
  expect tab.texts(css("#reading small")) == ["Saw it with their own eyes."]
  point_at(tab, whole_city(), window_of(tellings[1].listener))
  expect tab.texts(css("#reading small"))
    == ["Heard over the balcony, 1 retelling from the start. True details: 5 of 5."]
  point_at(tab, whole_city(), window_of(tellings[39_000].listener))
  expect tab.has_text(css("#reading"), "Hasn’t heard a thing.")
  point_at(tab, whole_city(), window_of(baker))
  expect tab.texts(css("#reading")) == ["The baker suspects nothing."]
  point_at(tab, whole_city(), vec2(380, -170))
  expect tab.count(css("#reading")) == 0
}

test "a window in the top row of the close-up can be read" {
  set_time_limit(16m)
  (tab, close) = (open_city(), director.close_up(baker, City(1), looking.screen))
  _ = start_rumour(tab)
  tab.click("Follow the story")
  seek(tab, 2000)

  point_at(tab, close, window_of(baker) + vec2(-2, -3))
  expect tab.texts(css("#reading span")) == ["Hasn’t heard a thing."]
}

test "a window reads out a version only once it has heard it to the end" {
  set_time_limit(16m)
  tab = open_city()
  rumour = start_rumour(tab).rumour
  tellings = rumour.ledger.tellings
  again = tellings[rumour.arrival + 1]
  own = tellings
    .filter(it => it.listener == again.listener and it.ends < again.ends)
    .sorted_by(it => it.ends)
  (first, previous) = (own[0], own[own.size - 1])
  expect previous.story != again.story

  point_at(tab, whole_city(), window_of(again.listener))
  seek(tab, first.ends - 1)
  expect tab.has_text(css("#reading"), "Hasn’t heard a thing.")
  for (now, telling) in [(first.ends, first), (again.ends - 1, previous), (again.ends, again)] {
    seek(tab, now)
    expect tab.texts(css("#reading q")) == [looking.sentence(telling.story, looking.bakers_floor())]
  }
}

test "the first whisper, the last telling and the subject's outburst are overheard" {
  set_time_limit(16m)
  tab = open_city()
  arrival = start_rumour(tab).arrival()
  seek(tab, 2000)
  expect tab.texts(css("#overheard")) == [looking.sentence(story.Story {}, looking.bakers_floor())]

  seek(tab, arrival.ends - 1)
  heard = looking.sentence(arrival.story, looking.bakers_floor())
  expect tab.texts(css("#overheard > *")) == ["“Have you heard about upstairs?”", heard]

  seek(tab, arrival.ends)
  expect tab.texts(css("#overheard")) == [outburst(arrival.story)]
  expect tab.texts(css(".lineage q")).last() == heard

  (bubble, window) =
    (tab.bounding_box(css("#overheard")), whole_city().to_screen(window_of(baker), looking.screen))
  tail = tab.bounding_box(css("#overheard + .tail"))
  expect (tail.x + tail.width / 2.0 - F64(window.x)).abs() < 2.0
  expect bubble.x < tail.x < bubble.x + bubble.width
  expect 0.0 < F64(window.y) - bubble.y - bubble.height < 20.0
}
