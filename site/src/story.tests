test "a misheard word slips round its ring, and the others stay" {
  secret = Story {}
  expect secret.misheard(:thing, 2, secret) == Story { thing: 2 }
  expect secret.misheard(:who, -1, secret) == Story { who: 23 }
}

test "a word slips past the truth" {
  expect Story { deed: 1 }.misheard(:deed, -1, Story {}) == Story { deed: 23 }
}

test "shared details are counted" {
  expect Story { who: 1, amount: 4 }.shared_with(Story { amount: 4, thing: 9 }) == 3
}
