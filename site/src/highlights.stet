// Picks the mishearings that the page quotes as they happen. There are hundreds, so it takes those
// that go on to reach the most people, and leaves time to read each.
import ./ledger { Telling, Time }

// The telling at `position` is quoted from when it ends `until` this time.
pub data Highlight { position: Size, until: Time }

// The first is the neighbour's glimpse of the truth.
pub fn of(tellings: [Telling]) -> List<Highlight> {
  reach = reaches(tellings)
  var mishearings = List<Size>()
  for position, telling in tellings {
    if telling.story != tellings[telling.source].story { mishearings.push(position) }
  }

  var chosen: List<Highlight> = [Highlight { position: 0, until: 7000 }], free_from = 7000
  loop {
    mishearings.retain(position => tellings[position].ends >= free_from)
    soonest = mishearings.map(position => tellings[position].ends).min() else return chosen
    rivals =
      mishearings.filter(position => tellings[position].ends <= soonest + reading_time(soonest) / 2)
    best = rivals.max_by(position => reach[position]) else panic("the soonest is one of the rivals")
    free_from = tellings[best].ends + reading_time(soonest)
    chosen.push(Highlight { position: best, until: free_from })
  }
}

// The clock speeds up as the camera pulls back, so later quotes need more of its time.
fn reading_time(now: Time) -> Int { (now * 2 / 3).clamp(5000, 45_000) }

// How many tellings descend from each, counting itself.
fn reaches(tellings: [Telling]) -> List<Int> {
  var reach = List.filled(tellings.size, 1)
  for position in reverse 1..tellings.size { reach[tellings[position].source] += reach[position] }
  reach
}
