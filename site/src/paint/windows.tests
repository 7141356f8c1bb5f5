import ../story { Story }

test "each window shows one pane, which is lit just as the ledger says" {
  city = City(1)
  timeline = Timeline(city, 20_000, Story {}, 0)
  now = each(0, 200_000, timeline.arrival().ends - 1, timeline.ends)
  shown = lit_by(timeline, city).filter(pane => pane.from <= seconds(now) < pane.until)
  expect shown.size == 40_000

  for pane in shown {
    home = camera.nearest_home(city, pane.center, 0.1) else panic("a pane has no home")
    heard = timeline.latest_heard(home, now).map(position => F32(timeline.tellings()[position].hue))
    expect heard == (if pane.lit_at <= seconds(now) { some(pane.hue) } else { none })
  }
}
