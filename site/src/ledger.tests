// Home 0 is the subject, and 1 is the witness, who knows 2 and 3.
fn small_ledger() -> Ledger {
  var network = Network()
  for neighbour in [0, 1, 1] { _ = network.add_home(neighbour) }
  Ledger(network, 0, Story {}, 1)
}

test "a faithful retelling keeps the words and the colour, and waits for its source" {
  var ledger = small_ledger()
  told = ledger.retell(0, 2, 0, 700)
  expect ledger.tellings[told] == Telling {
    source: 0,
    teller: 1,
    listener: 2,
    story: Story {},
    hue: 40,
    begins: 1500,
    ends: 2200,
  }
}

test "a mishearing changes one word and the colour" {
  var ledger = small_ledger()
  told = ledger.retell(0, 2, 4000, 700, mishearing: Mishearing { detail: :thing, slip: -3 })
  expect ledger.tellings[told] == Telling {
    source: 0,
    teller: 1,
    listener: 2,
    story: Story { thing: 21 },
    hue: 318,
    begins: 4000,
    ends: 4700,
  }
}

test "the subject may hear a story only when all five details are wrong" {
  ledger = small_ledger()
  all_wrong = Story { who: 1, place: 1, deed: 1, amount: 1, thing: 1 }
  expect ledger.may_hear(0, all_wrong) and ledger.may_hear(2, Story {})
  expect not ledger.may_hear(0, all_wrong.with_word(each(Detail.all), 0))
}

test "a chain leaves out the other branches" {
  var ledger = small_ledger()
  _ = ledger.retell(0, 2, 0, 700)
  told = ledger.retell(0, 3, 0, 700)
  expect ledger.chain_to(told).map(telling => telling.listener) == [1, 3]
}
