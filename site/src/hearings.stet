// Which tellings each home has heard, and when. A window's light and its words both come from here.
import ./ledger { Ledger, Telling }

// Says that `heard` lists the positions of just the tellings that each home hears, in the order
// that they end.
pub spec fn is_index_of(heard: [List<Size>], tellings: [Telling]) -> Bool {
  (every home in 0..heard.size {
    every position in heard[home] {
      position < tellings.size and tellings[position].listener == home
    }
  })
    and (every position in 0..tellings.size {
      tellings[position].listener < heard.size and heard[tellings[position].listener].has(position)
    })
    and every home in 0..heard.size { is_in_order(heard[home], tellings) }
}

pub spec fn is_in_order(positions: [Size], tellings: [Telling]) -> Bool {
  (every position in positions { position < tellings.size }) and every later in 0..positions.size {
    every earlier in 0..later {
      tellings[positions[earlier]].ends <= tellings[positions[later]].ends
    }
  }
}

pub fn index(ledger: Ledger) -> List<List<Size>> {
  claim result.size == ledger.network.home_count() and is_index_of(result, ledger.tellings)

  tellings = ledger.tellings
  var heard = List.filled(ledger.network.home_count(), List<Size>())
  for position, telling in tellings {
    invariant heard.size == ledger.network.home_count() and is_index_of(heard, tellings[..position])

    add_in_order(edit heard[telling.listener], position, tellings)
  }

  heard
}

fn add_in_order(edit positions: List<Size>, position: Size, tellings: [Telling]) {
  proved require position < tellings.size and every other in positions { other < tellings.size }
  claim is_in_order(positions, tellings)
  claim positions.has(position) and every other in old positions { positions.has(other) }
  claim every other in positions { other == position or (old positions).has(other) }

  positions.push(position)
  if positions.size > 1 { positions.sort_by(it => tellings[it].ends) }
}
