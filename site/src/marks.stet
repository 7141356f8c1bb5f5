// What's drawn over the city on this frame.
import ./camera { window_center }
import ./family
import ./input
import ./ledger { Telling }
import ./paint/birthplace { Birthplace }
import ./paint/rings { Ring }
import ./paint/scene { Marks }
import ./paint/threads { Stitch }
import ./playback
import ./timeline { Timeline }

pub fn current() -> Marks {
  Marks {
    rings: rings(),
    stitches: stitches(),
    tubas: playback.tubas_out.map(tuba => window_center(playback.city.address(tuba.player))),
    birthplaces: if birthplace() is some(marker) { [marker] } else { [] },
    outsiders: outsiders() else [],
  }
}

fn birthplace() -> Birthplace? {
  (timeline, branch) = (try playback.timeline, try playback.chosen_branch)
  if not family.is_born(branch, timeline.value, playback.now) { return none }

  birth = timeline.birth_of(branch)
  Birthplace { center: window_center(playback.city.address(birth.listener)), hue: F32(birth.hue) }
}

fn outsiders() -> List<Bool>? {
  family.outsiders(try playback.chosen_branch, (try playback.timeline).value)
}

fn rings() -> List<Ring> {
  is_unaware = playback.act is not some(:scandal | :reveal)
  [(playback.subject, is_unaware), (input.pointed_home, false)].filter_map(
    ((home, is_beacon)) => Ring {
      center: window_center(playback.city.address(try home)),
      is_beacon,
    }
  )
}

fn stitches() -> List<Stitch> {
  timeline = playback.timeline else return []
  tails = if playback.act == :race { timeline.race_tails(playback.now) } else { [] }
  threads.along(pointed_chain(timeline.value) + tails, 1.6, playback.city.value)
    + threads.along(timeline.winning_chain[..playback.traced_count], 3, playback.city.value)
}

fn pointed_chain(timeline: Timeline) -> List<Telling> {
  home = input.pointed_home else return []
  position = timeline.latest_heard(home, playback.now) else return []
  timeline.rumour.ledger.chain_to(position)
}
