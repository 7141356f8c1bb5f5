import ./samples { sentence }

test "a story reads as a sentence, whose thing agrees with its amount" {
  expect sentence(Story {}, 9) == "The baker on the ninth floor has bought a second goldfish."
  expect sentence(Story { who: 3, place: 2, deed: 3, amount: 3, thing: 3 }, 9)
    == "The admiral under the trapdoor is hiding two sharks."
}

// The rules compare numbers, so a word that was listed twice could let a true detail through.
test "no two words of a ring read the same" {
  detail = each(Detail.all)
  story = Story { amount: each(0, 3) }
  phrases = List.filled_by(ring_size, word => phrase(story.with_word(detail, word), detail, 9))
  expect Set.of(phrases).size == ring_size
}

test "floors have their names" {
  expect [0, 1, 13, 14, 21, 22, 23, 30].map(floor => floor_name(floor)).join(" ")
    == "ground first thirteenth 14th 21st 22nd 23rd 30th"
}

test "so do those of the tallest blocks" {
  expect [101, 108, 110, 111, 112, 113, 114, 121].map(floor => floor_name(floor)).join(" ")
    == "101st 108th 110th 111th 112th 113th 114th 121st"
}

test "the subject is shocked by what they've heard" {
  expect outburst(Story { who: 3, amount: 3, thing: 3 })
    == "“No! Not two sharks! You think you know your neighbours. Wait till next door hears!”"
}
