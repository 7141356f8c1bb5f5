// A story is five details, and a mishearing changes one of them. The details are only numbers here,
// and vocabulary.stet puts them into words.

// Each detail has this many words to choose from. They stand in a ring, beside those that they're
// most easily mistaken for.
pub const ring_size = 24

pub type Word = Int where 0 <= it < ring_size
pub type Detail = who | place | deed | amount | thing

// How far round its ring a word slips when it's misheard.
pub type Slip = Int where -3 <= it <= 3 and it != 0

pub data Story { who: Word = 0, place: Word = 0, deed: Word = 0, amount: Word = 0, thing: Word = 0 }

pub fn Story.word(self, detail: Detail) -> Word {
  match detail {
    :who => @who
    :place => @place
    :deed => @deed
    :amount => @amount
    :thing => @thing
  }
}

pub fn Story.with_word(self, detail: Detail, word: Word) -> Story {
  match detail {
    :who => Story { ..self, who: word }
    :place => Story { ..self, place: word }
    :deed => Story { ..self, deed: word }
    :amount => Story { ..self, amount: word }
    :thing => Story { ..self, thing: word }
  }
}

// How many details the two stories agree on.
pub fn Story.shared_with(self, other: Story) -> Int {
  claim result == Detail.all.count(detail => @word(detail) == other.word(detail))
  claim 0 <= result <= 5
  claim (result == 5) == (self == other)
  claim (result == 0) == (every detail: Detail { @word(detail) != other.word(detail) })

  agreement(@who, other.who)
    + agreement(@place, other.place)
    + agreement(@deed, other.deed)
    + agreement(@amount, other.amount)
    + agreement(@thing, other.thing)
}

fn agreement(a: Word, b: Word) -> Int {
  if a == b { 1 } else { 0 }
}

// Gets one detail wrong. Nobody ever stumbles back onto the truth, so a word that would land on the
// secret's slips twice as far.
pub fn Story.misheard(self, detail: Detail, slip: Slip, secret: Story) -> Story {
  claim result.shared_with(self) == 4
  claim result.word(detail) != @word(detail) and result.word(detail) != secret.word(detail)
  claim result.shared_with(secret)
    == @shared_with(secret) - (if @word(detail) == secret.word(detail) { 1 } else { 0 })

  near = (@word(detail) + slip).floor_mod(ring_size)
  @with_word(
    detail,
    if near == secret.word(detail) { (near + slip).floor_mod(ring_size) } else { near },
  )
}
