// How the page shows a version of the story.
import ./ledger { Hue }
import ./playback
import ./story { Detail, Story }
import ./vocabulary { phrase }

// The saturation and lightness that make a version's hue into its colour, wherever the page shows
// it. A style can't come from a function, so each view writes "hsl({hue} {version_tone})".
pub const version_tone: Literal = "95% 76%"

// A version of the story in its own colour, with the words that differ from `before` picked out.
pub view Version(story: Story, before: Story, hue: Hue) {
  <q class="version" style.color="hsl({hue} {version_tone})">
    "The"
    for detail in Detail.all {
      words = phrase(story, detail, playback.subject_floor)
      " "
      if story.word(detail) == before.word(detail) { {words} } else { <mark>{words}</mark> }
    }
    "."
  </q>
}
