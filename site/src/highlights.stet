// Picks the mishearings that the page quotes as they happen. There are hundreds, so it takes those
// that go on to reach the most people, and leaves time to read each.
import ./ledger { Telling, Time }

// The telling at `position` is quoted from when it ends `until` this time.
pub data Highlight { position: Size, until: Time }

// The first is always the neighbour's glimpse of the truth.
const glimpse = Highlight { position: 0, until: 7000 }

// The choice depends on the future, which a tuba changes. So those that have been `quoted` by `now`
// are kept, and only the later ones are chosen.
pub fn of(tellings: [Telling], quoted: [Highlight] = [], now: Time = 0) -> List<Highlight> {
  reach = reaches(tellings)
  var mishearings = List<Size>()
  for position, telling in tellings {
    if telling.story != tellings[telling.source].story { mishearings.push(position) }
  }

  var chosen: List<Highlight> = if quoted.is_empty() { [glimpse] } else { quoted }
  var free_from = max(chosen[chosen.size - 1].until, now + 1)
  loop {
    mishearings.retain(position => tellings[position].ends >= free_from)
    soonest = mishearings.map(position => tellings[position].ends).min() else return chosen
    rivals =
      mishearings.filter(position => tellings[position].ends <= soonest + reading_time(soonest) / 2)
    best = rivals.max_by(position => reach[position]) else panic("the soonest is one of the rivals")
    free_from = tellings[best].ends + reading_time(soonest)
    chosen.push(Highlight { position: best, until: free_from })
  }
}

// The clock speeds up as the camera pulls back, so later quotes need more of its time.
fn reading_time(now: Time) -> Int { (now * 2 / 3).clamp(5000, 45_000) }

// How many tellings descend from each, counting itself.
fn reaches(tellings: [Telling]) -> List<Int> {
  var reach = List.filled(tellings.size, 1)
  for position in reverse 1..tellings.size { reach[tellings[position].source] += reach[position] }
  reach
}
