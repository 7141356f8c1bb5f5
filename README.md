# Have You Heard About Upstairs

A rumour crosses forty thousand windows, changing colour as it changes words, until the person it's
about hears it and happily passes it on. It's written in Stet, and needs a browser that has WebGPU.

    stet run    # serves it at http://127.0.0.1:8080

## What to do

- **Choose a window,** word its tenant's secret, and let it slip. It goes over balconies, down pipes,
  along walkways and through tin-can telephones. When everyone else has heard, a few versions with
  no truth left in them race back to the last dark window. It all takes two or three minutes.
- **Point at a window** to read its version, and to see the thread that leads back to the start.
- **Click a dark window** to start its tenant's tuba practice. Nobody nearby will hear straight, and
  the rumour goes differently from then on.
- **Drag, scroll or pinch** to look round. Time slows as you come close. You can pause and rewind.
  With the picture focused, the arrow keys, `+`, `-` and `0` move the camera, and Enter then clicks
  the window in the middle.
- **Ask for another city.** Its seed goes in the address, as in `/?city=42`.

## Its rules

A rumour is worked out in full as a ledger of conversations, which the page plays back. These rules
are **proved** of the ledger, for every secret and subject, and any luck or tubas:

- **Everything traces back to the start.** The first entry is a neighbour seeing the truth. In every
  other, someone who has already heard tells someone that they know, and following those back
  always ends at the first.
- **A retelling changes at most one of the five details,** and its hue changes just when one does.
- **The subject never hears a version that has any of the original details.**
- **Some version always gets there,** as long as one of the subject's neighbours knows somebody else.
  Working the rumour out always ends, and can't panic unless its 64-bit clock overflows. If the town
  hasn't worn the truth away, two neighbours talk it over until they have.

These are **only tested:**

- A seed builds a city of exactly 40,000 homes, in which any tenant has such a neighbour, and news
  can get round any one home.
- Everybody hears, the subject hears last, and the subject passes it on.
- Different details read as different words. The proofs only know them as numbers.
- A tuba changes nothing that happened before it began.
- Each window is lit when the ledger says, in the ledger's hue, and the page's words match it too.
  Page tests read pixels for the sky, the water, a boat, lamps, silhouettes, sparks, pipes, walkways,
  strings, tubas, threads and the subject's ring.

Roofs, gulls, cats and other ornaments have only been looked at. The page has only been run on a
software GPU, so its frame rate on a real one hasn't been measured. It stops for up to half a second
to work out a rumour, at the start and at each tuba.

    stet prove --thorough
    stet test --thorough --scripts    # takes a few minutes, since the GPU is drawn in software

## The code

It's all in site/src.

| For | Read |
|-|-|
| The rules | story, network and ledger, and then rumour, with its gossip and race |
| The odds and the words | luck, vocabulary |
| The city | architecture, city, means |
| Playing a rumour back | timeline, highlights, director, camera |
| The page's state | playback, viewpoint, marks |
| Its views | app, stage, narration, bubbles, composer, controls |
| The shaders | paint/, starting with scene |

The page uses Stet's look, icons, extra/gestures, extra/zoomable's buttons and widgets/floating. It
leaves out `Zoomable` itself, which enlarges markup where this needs to move a camera, and
widgets/tooltips, which attach to elements where these windows are only pixels. The only keys are
those of extra/gestures and Enter, so it doesn't use widgets/shortcuts.
