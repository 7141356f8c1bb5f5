// The words of a story. Each list is a ring, in which a word sounds like its neighbours, or is at
// least the kind of thing that they'd be blown up into.
import ./story { Detail, Story, ring_size }

const people: [Str; ring_size] = [
  "baker", "banker", "barber", "admiral", "acrobat", "aristocrat", "archbishop", "architect",
  "astronaut", "astrologer", "lodger", "lighthouse keeper", "beekeeper", "goalkeeper", "ghost",
  "postman", "poet", "pirate", "pilot", "violinist", "ventriloquist", "dentist", "duchess",
  "dressmaker",
]

// The first is where the subject really lives, and has the number of their floor put into it.
const places: [Str; ring_size] = [
  "on the # floor",
  "on the dance floor",
  "under the trapdoor",
  "from the seashore",
  "on the seesaw",
  "in the sauna",
  "round the corner",
  "in the cupboard",
  "in the custard",
  "from the castle",
  "in the parcel",
  "from the circus",
  "behind the cactus",
  "on the mattress",
  "in the attic",
  "from the Arctic",
  "in the hammock",
  "in the haystack",
  "up the smokestack",
  "in the smoking jacket",
  "in the laundry basket",
  "in the basement",
  "in the bottom drawer",
  "in the revolving door",
]

const deeds: [Str; ring_size] = [
  "has bought", "has caught", "has taught", "is hiding", "is riding", "is bribing", "is bathing",
  "is babysitting", "is knitting", "has knighted", "has invited round", "has invented",
  "has inherited", "is interviewing", "is imitating", "is inflating", "is skating with",
  "is serenading", "is spying on", "is snuggling", "is smuggling", "is juggling", "has buttered",
  "has borrowed",
]

data Amount { words: Str, is_plural: Bool }

fn one(words: Str) -> Amount { Amount { words, is_plural: false } }
fn many(words: Str) -> Amount { Amount { words, is_plural: true } }

const amounts: [Amount; ring_size] = [
  one("a second"), one("a secret"), many("seven"), many("two"), many("too many"), many("twenty"),
  many("twin"), one("a tin"), one("a tiny"), one("a tipsy"), many("sixty"), many("six sticky"),
  many("thirty"), one("a thirsty"), many("a thousand"), many("a dozen"), one("a dozing"),
  one("a frozen"), many("forty"), one("a haughty"), one("a haunted"), many("a hundred"),
  one("a second-hand"), one("a sequinned"),
]

// Each thing's singular and plural.
const things: [(Str, Str); ring_size] = [
  ("goldfish", "goldfish"), ("goldfinch", "goldfinches"), ("swordfish", "swordfish"),
  ("shark", "sharks"), ("aardvark", "aardvarks"), ("armchair", "armchairs"),
  ("armadillo", "armadillos"), ("cello", "cellos"), ("jelly", "jellies"), ("pelican", "pelicans"),
  ("penguin", "penguins"), ("pumpkin", "pumpkins"), ("dumpling", "dumplings"),
  ("crumpet", "crumpets"), ("trumpet", "trumpets"), ("trombone", "trombones"),
  ("baboon", "baboons"), ("balloon", "balloons"), ("macaroon", "macaroons"),
  ("kangaroo", "kangaroos"), ("moose", "moose"), ("goose", "geese"), ("goat", "goats"),
  ("gondola", "gondolas"),
]

const ordinals: [Str; _] = [
  "ground", "first", "second", "third", "fourth", "fifth", "sixth", "seventh", "eighth", "ninth",
  "tenth", "eleventh", "twelfth", "thirteenth",
]

pub fn floor_name(floor: Size) -> Text {
  if floor < ordinals.size { return ordinals[floor] }
  if floor % 100 is 11..=13 { return "{floor}th" }

  match floor % 10 {
    1 => "{floor}st"
    2 => "{floor}nd"
    3 => "{floor}rd"
    else => "{floor}th"
  }
}

// The words for one detail. `floor` is the one that the subject lives on.
pub fn phrase(story: Story, detail: Detail, floor: Size) -> Text {
  match detail {
    :who => people[story.who]
    :place => places[story.place].replace("#", floor_name(floor))
    :deed => deeds[story.deed]
    :amount => amounts[story.amount].words
    :thing => if amounts[story.amount].is_plural {
      things[story.thing].1
    } else {
      things[story.thing].0
    }
  }
}

const verdicts: [Str; _] = [
  "Some people have no shame.",
  "And here’s me with nothing to hide.",
  "You think you know your neighbours.",
  "I’d simply die if people talked about me like that.",
]

// What the subject says on hearing the story.
pub fn outburst(story: Story) -> Text {
  verdict = verdicts[(story.who + story.thing) % verdicts.size]
  "“No! Not {phrase(story, :amount, 0)} {phrase(story, :thing, 0)}! {verdict} Wait till next door hears!”"
}
