// Which tellings each home has heard, and when. A window's light and its words both come from here.
import ./ledger { Ledger, Telling, Time }

// Says that `heard` lists the positions of just the tellings that each home hears, in the order
// that they end.
pub spec fn is_index_of(heard: [List<Size>], tellings: [Telling]) -> Bool {
  (every home in 0..heard.size {
    every position in heard[home] {
      position < tellings.size and tellings[position].listener == home
    }
  })
    and (every position in 0..tellings.size {
      tellings[position].listener < heard.size and heard[tellings[position].listener].has(position)
    })
    and every home in 0..heard.size { is_in_order(heard[home], tellings) }
}

pub spec fn is_in_order(positions: [Size], tellings: [Telling]) -> Bool {
  (every position in positions { position < tellings.size }) and every later in 0..positions.size {
    every earlier in 0..later {
      tellings[positions[earlier]].ends <= tellings[positions[later]].ends
    }
  }
}

pub fn index(ledger: Ledger) -> List<List<Size>> {
  claim result.size == ledger.network.home_count() and is_index_of(result, ledger.tellings)

  tellings = ledger.tellings
  var heard = List.filled(ledger.network.home_count(), List<Size>())
  for position, telling in tellings {
    invariant heard.size == ledger.network.home_count() and is_index_of(heard, tellings[..position])

    add_in_order(edit heard[telling.listener], position, tellings)
  }

  heard
}

fn add_in_order(edit positions: List<Size>, position: Size, tellings: [Telling]) {
  proved require position < tellings.size and every other in positions { other < tellings.size }
  claim is_in_order(positions, tellings)
  claim positions.has(position) and every other in old positions { positions.has(other) }
  claim every other in positions { other == position or (old positions).has(other) }

  positions.push(position)
  if positions.size > 1 { positions.sort_by(it => tellings[it].ends) }
}

// How many homes have heard a telling to its end.
pub spec fn count_lit(heard: [List<Size>], tellings: [Telling], now: Time) -> Int {
  heard.count(positions => is_any_over(positions, tellings, now))
}

spec fn is_any_over(positions: [Size], tellings: [Telling], now: Time) -> Bool {
  any position in positions { position < tellings.size and tellings[position].ends <= now }
}

// When each window first lights up, from the earliest to the latest.
pub fn lighting_times(heard: [List<Size>], tellings: [Telling]) -> List<Time> {
  proved require is_index_of(heard, tellings)
  claim is_ascending(result)

  claim every now: Time {
    result.count(time => time <= now) == count_lit(heard, tellings, now)
  }

  var times = List<Time>()
  for positions in heard {
    if positions.first() is some(first) { times.push(tellings[first].ends) }
  }

  times.sorted()
}

pub spec fn is_ascending(times: [Time]) -> Bool {
  every later in 0..times.size {
    every earlier in 0..later { times[earlier] <= times[later] }
  }
}

pub fn count_past(times: [Time], now: Time) -> Size {
  claim if is_ascending(times) { result == times.count(time => time <= now) }

  times.partition_point(time => time <= now)
}
