import ./city { City }
import ./story { Story }

fn spread_through(city: City, subject: Size, most: Size) -> Ledger {
  var ledger = Ledger(city.network, subject, Story {}, city.network.ties[subject][0])
  var luck = Luck(city.plan.addresses, 1), tubas = List<Tuba>()
  spread(edit ledger, 0, 0, most, edit tubas, edit luck)
  ledger
}

test "everybody but the subject hears the story, once" {
  listeners = spread_through(City(1), 20_000, 40_000).tellings.map(telling => telling.listener)
  expect listeners.size == 39_999 and Set.of(listeners).size == 39_999
  expect not listeners.has(20_000)
}

test "nobody is in two conversations at once" {
  var busy_until = List.filled(40_000, 0)
  for telling in spread_through(City(1), 20_000, 40_000).tellings {
    for home in [telling.teller, telling.listener] {
      expect busy_until[home] <= telling.begins
      busy_until[home] = telling.ends
    }
  }
}

test "the spread can be stopped short" {
  expect spread_through(City(1), 20_000, 12).tellings.size == 13
}
