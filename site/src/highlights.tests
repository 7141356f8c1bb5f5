import ./story { Story, Word }

fn told(source: Size, who: Word, ends: Time) -> Telling {
  Telling { source, teller: 0, listener: 0, story: Story { who }, hue: 0, begins: 0, ends }
}

test "of two mishearings at nearly the same time, the one that spreads is quoted" {
  tellings = [told(0, 0, 1500), told(0, 1, 9000), told(0, 2, 10_000), told(2, 2, 20_000)]
  expect of(tellings)
    == [Highlight { position: 0, until: 7000 }, Highlight { position: 2, until: 16_000 }]
}
