import ../family { Census }
import ../genealogy { branch_of }
import ../samples { goldfish }

test "each window shows one pane, which is lit just as the ledger says" {
  city = City(1)
  timeline = goldfish()
  now = each(0, 200_000, timeline.arrival().ends - 1, timeline.ends)
  shown = lit_by(timeline, city).filter(pane => pane.from <= seconds(now) < pane.until)
  expect shown.size == 40_000

  for pane in shown {
    home = camera.nearest_home(city, pane.center, 0.1) else panic("a pane has no home")
    heard = timeline.latest_heard(home, now).map(position => F32(timeline.tellings()[position].hue))
    expect heard == (if pane.lit_at <= seconds(now) { some(pane.hue) } else { none })
  }
}

test "a window that's told again changes its hue just as that conversation ends" {
  city = City(1)
  timeline = goldfish()
  (panes, tellings) = (lit_by(timeline, city), timeline.tellings())
  for again in tellings[timeline.rumour.arrival - 20..timeline.rumour.arrival + 20] {
    center = window_center(city.address(again.listener))
    own_panes = panes.filter(pane => pane.center == center)
    own_tellings = tellings.filter(it => it.listener == again.listener).sorted_by(it => it.ends)
    for now in [again.ends - 1, again.ends] {
      lit = own_panes.filter(pane => max(pane.from, pane.lit_at) <= seconds(now) < pane.until)
      expect lit.size <= 1
      expect lit.first()?.hue
        == own_tellings.last_where(it => it.ends <= now).map(it => F32(it.hue))
    }
  }
}

// How many windows shine, are dimmed and are dark.
fn count_windows(panes: [Pane], outsiders: [Bool], now: Int) -> (Int, Int, Int) {
  shown = panes.filter(pane => pane.from <= seconds(now) < pane.until)
  unlit = shown.count(pane => seconds(now) < pane.lit_at)
  dimmed = shown.count(pane => pane.is_dimmed(outsiders, seconds(now)))
  (shown.size - dimmed - unlit, dimmed, unlit)
}

test "the chosen family's windows shine, and the other lit ones are dimmed" {
  timeline = goldfish()
  panes = lit_by(timeline, City(1))
  hiding = family.outsiders(branch_of(34_037, 60_000, timeline), timeline)
  expect count_windows(panes, hiding, 60_000) == (150, 588, 39_262)
  expect count_windows(panes, [], 60_000) == (738, 0, 39_262)

  serenading = family.outsiders(branch_of(13_667, 609_061, timeline), timeline)
  expect count_windows(panes, serenading, 911_540) == (0, 40_000, 0)
}

test "as many windows shine as the tree counts in the family" {
  set_time_limit(2m)
  (timeline, now) = (goldfish(), each(200_000, 911_540))
  panes = lit_by(timeline, City(1))
  for branch, size in Census(timeline, now).families {
    expect count_windows(panes, family.outsiders(branch, timeline), now).0 == size
  }
}
