import test_tabs
import ../camera { Camera }
import ../director
import ../looking { brightness, color_at, look, open_city, seek, start_goldfish_from_afar }
import ../samples { baker, default_screen, goldfish }

test "a teller runs the length of the walkway, and comes home" {
  fixture = Fixture { from: vec2(10, 0), to: vec2(6, 0), means: :walkway }
  part = Part { fixture, role: :teller, quirk: 0, begins: 0, ends: 4 }
  expect 6.3 < part.pose(2).feet.x < 6.8 and part.pose(1).facing == -1 and part.pose(3).facing == 1
  expect abs(part.pose(4).feet.x - 10) < 0.1
}

test "once everybody has heard, each home has exactly one figure" {
  city = City(1)
  timeline = goldfish()
  now = seconds(each(timeline.rumour.race_begins, timeline.ends))
  expect of(timeline, city).count(part => part.begins <= now < part.until) == 40_000
}

test "a close-up shows silhouettes and a spark" with test_tabs {
  set_time_limit(16m)
  (tab, city) = (open_city(), City(1))
  (timeline, close) =
    (start_goldfish_from_afar(tab), director.close_up(baker, city, default_screen))
  tab.click("Follow the story")
  arrival = timeline.arrival()
  seek(tab, (arrival.begins + arrival.ends) / 2)
  look(tab)

  spark = Fixture.between(arrival.teller, baker, city).point_at(0.5)
  core = color_at(tab, close, spark)
  expect core.r > 245 and core.g > 245 and core.b > 245

  now = seconds((arrival.begins + arrival.ends) / 2)
  idlers = of(timeline, city).filter(
    part => part.role != :oblivious
      and part.ends < now < part.until
      and is_in_view(part.fixture.from, close)
  )
  expect idlers.size > 5
  for part in idlers[..5] {
    chest = part.pose(now).feet - vec2(0, 0.33)
    expect brightness(color_at(tab, close, chest)) + 40
      < brightness(color_at(tab, close, part.fixture.from + vec2(0.22, -0.15)))
  }
}

fn is_in_view(at: Vec2, camera: Camera) -> Bool { 0.5 < (at - camera.center).length() < 3.1 }
