# Have You Heard About Upstairs

A rumour crosses forty thousand windows, changing colour as it changes words, until the person it's
about hears it and happily passes it on. It's written in Stet, and needs a browser that has WebGPU.

    stet run    # serves it at http://127.0.0.1:8080

## What to do

- **Choose a window,** word its tenant's secret, and let it slip. It goes over balconies, down pipes,
  along walkways and through tin-can telephones. When everyone else has heard, a few versions with
  no truth left in them race back to the last dark window. It all takes two or three minutes.
- **Point at a window** to read its version, and to see the thread that leads back to the start.
  Bubbles move aside for each other and for the narration, and for the controls if that isn't far.
  A window has a bubble only while it's in the picture.
- **Click a dark window** to start its tenant's [tuba practice](#tubas).
- **Click a lit window,** or press "Family tree", to read [the family tree](#the-family-tree).
- **On a touch screen, a first tap only reads a window,** and a second tap on the same one starts its
  tuba or opens its branch, however long after. Any other tap, even on the controls, or a drag or a
  pinch, makes the next tap a first one. So does the window lighting up or going dark in between. A
  pen counts as a finger.
- **A click or a tap acts only on what was there when it came down,** whatever the camera or the
  page's words have done since.
- **With the tree closed, a click on the narration's title or caption reaches the window behind it.**
- **"New secret" needs no confirming.** It throws the rumour and its tubas away at once.
- **A double click does just what one click does.** That's two clicks with at most half a second
  between them, and with the mouse moved by less than four pixels. The zoom buttons, "Another city",
  "Another secret", "Play" and "Pause" count every press, as do Time and the form's lists.
- **Drag, scroll or pinch** to look round. Time slows as you come close. You can pause and rewind.
  With the picture focused, the arrow keys, `+`, `-` and `0` move the camera, and Enter then clicks
  the window in the middle, or in the middle of what a long list leaves. A bubble offers Enter only
  while the picture is focused. With Time focused, an arrow key moves it by five seconds. Holding
  Time's thumb doesn't pause.
- **The subject stays in sight** while the camera follows the story. If the narration, the form, the
  controls or the zoom buttons would cover their window, the city slides just clear. If you then take
  the camera, it eases back within its usual bounds.
- **Ask for another city.** Its seed goes in the address, as in `/?city=42`. Back and Forward move
  through the cities that you've visited, and each arrives dark. A seed that isn't a whole number
  from 0 to 4294967295 gets city 1, and a notice that says so.
- **Stay for the reveal.** While the camera follows the story, the city moves clear of the list of
  mishearings, which scrolls under its Truth line. Pins that would crowd each other move aside, and
  each keeps a line to its window.

## Tubas

- **One in three of those nearby will mishear** while a tuba can be seen, so the rumour goes
  differently from then on. If you rewind and start another, the first still begins at its own time,
  and none can be taken back.
- **Its player is too busy to gossip.** They hear the story and light up like anybody else, but begin
  no telling while their tuba can be seen, and their bubble says so. One that was already under way
  is finished.
- **If the story has no way round, one player gives in.** Everybody has to hear before the race. So
  when the town has been silent for five seconds with homes still to tell, the player who has kept a
  neighbour waiting longest puts their tuba away, and gossips. The others play on, unless the story
  gets stuck again.
- **The rest are put away once all but the subject have heard.** That's when the race begins, unless
  two neighbours still have to wear the truth away.

## The family tree

A *branch* is a wording together with the wordings that led to it from the truth. It's born when a
home first finishes hearing it, and that home is its birthplace and gives it its hue. A lit window
belongs to the branch that it last heard. A branch's *family* is itself and all its descendants. The
tally still counts wordings, so there can be more branches than versions.

- **It lists** the chosen branch, its ancestors from the truth down, and its children, largest family
  first, with ties to the older. Each row counts the homes that have it now, and those in its family.
  A branch that no home has any longer stays, with 0.
- **The chosen family shines,** other lit windows are dimmed, and a marker shows the birthplace. "Go
  to its birth" pauses at that moment, close on that window.
- **The race's hush spares the chosen family.** Each of its lamps is as bright as before the race,
  whether or not a runner has called there.
- **It follows Time.** Rewinding past the chosen branch's birth chooses its nearest ancestor that has
  been born, or else the truth, and going forward doesn't undo that.
- **Opening it doesn't pause,** and a tuba leaves it open at the same branch. "Close", Escape, a new
  secret or a change of city closes it.
- **It takes the place of the narration's list and its pins.** Close-ups and "Show all" keep clear of
  it, on screens from 390 by 760 and 844 by 390 upward. A camera that you've placed yourself slides
  over if the tree would cover the window that you clicked.
- **The arrow keys, Home and End move through its rows,** and Enter or Space chooses one.
- **A row's bar** is its family's share of all the homes that have heard.
- **Only lamps are dimmed.** Sparks and threads, such as the winning chain, glow as usual.
- **The window that opened it stays pointed at until the mouse moves,** though the camera may move
  over for the tree.

## Its rules

A rumour is worked out in full as a *ledger* of conversations, which the page plays back. Its
*subject* is the tenant that it's about. A story has five *details*: who, where, did what, how many
and of what.

### Proved

The proofs cover what the page is given to show. Drawing it, wording it, and answering clicks, taps
and keys are [only tested](#only-tested).

Of every city that gets built:

- **It has exactly 40,000 homes, and no one home's silence can keep news from the others.**
- **Homes that talk are under 34 columns and 60 rows apart.**

Those two are checked each time that a city is built, and it's the check that is proved. If a draft
fails it, as that of city 9083 does, the seed draws another.

Of every rumour, whatever its city, subject, secret and tubas:

- **Everything traces back to the start.** It begins when the subject's nearest acquaintance sees the
  truth. After that, someone who has already heard tells someone that they know, and following those
  tellings back always ends at that first glimpse.
- **Nobody is in two conversations at once,** and a teller passes on the last version they heard.
- **A retelling changes at most one detail.** The hue changes just when a detail does, by at least 20
  degrees round the colour wheel. The slightest kind of mishearing moves it by at most 30.
- **The truth is gold, and no other version is.** Every false version's hue is at least 20 degrees
  from gold, and none is a lime. Two false versions may share a hue, and one wording may have two.
- **The subject never hears a version that has any of the original details.**
- **Some version always gets there.** Working the ledger out always ends, and can't panic unless its
  clock overflows. If the town hasn't worn the truth away, two neighbours talk it over until they have.
- **Everybody hears, and the subject hears last,** and only once.
- **The subject passes it on,** to somebody other than the one who told them.
- **Nobody begins a telling while their tuba is out,** and every tuba has been put away when the race
  begins. No tuba changes its player or its start. That none is put away too soon is only tested.
- **A chance of a mishearing is taken for the moment at which its telling begins.** That a tuba which
  is out by then makes it one in three is only tested.

Of the city, at any moment of a rumour:

- **A window's version is from the last conversation that it has finished hearing.** It has none
  until it has finished one, and the tally counts just the homes that have.
- **The subject has no version while any other home has none,** and by the end they all have one.
- **A lamp is lit only by a conversation.** It's in the listener's window, has the hue of what they
  heard, and lights as the conversation ends. Every home's first conversation has a lamp. That a home
  which is told again changes its lamp is only tested.
- **Nobody is shown with a tuba as they begin a telling,** and no tuba is shown from the race on.
- **The winning chain is made of real conversations,** each passing on the one before, from the first
  glimpse to the subject.
- **A mishearing is quoted only after it has really happened.**

Of the family tree, at any moment:

- **Each lit window is in exactly one branch,** whose wordings are just those along its thread. A
  branch is born when a home first finishes hearing it.
- **The counts add up.** A branch counts just the windows that are in it. A family's count is its own
  homes plus its children's families, and the truth's family has as many homes as the tally.
- **It lists the line from the truth to the chosen branch, and then that branch's children,** largest
  family first, with ties to the older. Every child that has been born is there, and no
  branch is listed before its birth.
- **A rewind past a branch's birth falls back on its nearest ancestor that has been born,** or else
  on the truth.
- **Just the branches outside the chosen family are dimmed,** and each lamp belongs to the branch of
  the conversation that lit it.

Of where words are put, given the sizes that the browser reports. A window that's out of the picture
gets no bubble at all, even for the subject's outburst, so the first two are about the others:

- **The bubble being read always has a place, and a quote is never put over it.** Both are on the
  screen and off the narration, if there's room for them there. They may cover the controls.
- **A quote is left out only if there's no room for it anywhere,** beside the narration and the
  bubble being read. With nothing being read, the telling to the subject and their outburst always
  have a place.
- **A pin that's given a place is on the screen, and off the narration, the controls and every other
  such pin.** That there's a place for it is only tested. One that has none stays on its window.
- **The place that's found for the subject's window is on the screen, and off the narration, the
  controls and the zoom buttons,** if there's room for it anywhere. One that's already on the
  screen and six pixels clear of them isn't moved. That there's room, that the place is the nearest,
  and that the camera takes the window there, are only tested.
- **When the city moves over for the tree or the reveal's list, their shares of the screen don't
  overlap.** On screens from 390 by 760 and 844 by 390 upward, each share is at least 300 by 250.

### Only tested

- Building a city ends, and doesn't panic. The tests try a few hundred seeds, and
  slow/every_city.stet tries the million that "Another city" draws from. An address can name others.
- A seed always builds the same city, in which each home has a window of its own. The check refuses
  no network that news can get round, which is tried on all those of six homes.
- The first lamp is next door if there's a window there, and is always in the close-up.
- A rumour has many versions, in many colours. The proofs would allow a town in which nobody
  misheard. Three rumours, two of them without tubas, are also pinned, down to each conversation's
  words and times.
- Different details read as different words. The proofs only know them as numbers.
- Reading a window never changes the rumour. That's tried with a mouse and with fingers, but no pen.
- A double click or a tap acts once, on what it came down on. That's tried with random double clicks
  on three screens, and with taps wherever the form will appear on a phone.
- A tuba muddles people just while it can be seen, from the first telling on.
- A player hears like anybody else, finishes a telling that's under way, and gives in only when the
  story has no way round. That's tried with thousands of villages, and a few rings of tubas in a city.
- A tuba changes nothing that happened, or was quoted, before it began. That's tried with several
  tubas and rewinds, in a village, in a city and on the page. All that's proved is that a tuba which
  hasn't begun makes no difference to any one chance of a mishearing.
- Bubbles are measured rightly, have room from 390 by 760 and 844 by 390 upward, and point to their
  windows. That's tried all over those two screens and a larger one.
- Using the tree never changes the rumour, and a tuba renumbers no branch that has been born. The tree
  opens, closes and follows Time as this page says, and the focus stays with its branch.
- As many windows shine as a family's count says. A dimmed lamp keeps its hue, so it's gold only for
  the truth, and is more vivid than a dark window. That's read from pixels, with windows eight pixels
  wide. From across the harbour, a dimmed lamp blends with its wall. The chosen family is as bright
  in the race as before it, from near and from far.
- The tree and the reveal's list keep to their share of the screen, and the camera to the city's.
  Every row can be reached, and the Truth line stays in sight. Twenty pins find room, wherever their
  windows are, and each points to its own. That's tried on the same three screens as the bubbles.
- The subject's window is in sight once the camera has settled. That's tried on those three screens,
  with the longest secret, for subjects at the summit, on the quay and at both ends of town.
- On those three screens, at a touch screen's sizes, the controls keep off the zoom buttons.
- A bubble offers Enter just when Enter would open its window's branch.
- Back, Forward, bad seeds, the keys, the tuba's hint and its player's bubble do as this page says.
- The page's words and pixels match what it's given, since no claim covers a view, a shader, or the
  page's state. The same goes for the count of versions, for turning addresses and times into the
  GPU's numbers, and for one lamp giving way to the next when a home is told again. Page tests read
  pixels for the sky, the water, a boat, lamps, silhouettes, sparks, pipes, walkways, strings,
  tubas, threads, the subject's ring and the birthplace's marker, and read the windows all round the
  edge of the picture.

Apart from working out the ledger, indexes and sums are checked as the page runs, where they aren't
proved.

Roofs, gulls, cats and other ornaments have only been looked at. The page has only been run on a
software GPU, so its frame rate on a real one hasn't been measured. It stops for up to half a second
to work out a rumour, at the start and at each tuba. The open tree counts every home on each frame,
which takes about 3 ms.

    stet prove --thorough
    stet test --thorough --scripts    # takes a few minutes, since the GPU is drawn in software
    stet build slow/every_city.stet && tmp/every_city    # over half an hour, on four cores

## The code

It's all in site/src.

| For | Read |
|-|-|
| The rules | story, network and ledger, and then rumour, with its gossip and race |
| The odds, the tubas and the words | luck, vocabulary |
| The city | architecture, grid, means and draft, and then city, which checks for bottlenecks |
| Playing a rumour back | timeline, hearings, highlights, director, camera |
| The family tree | genealogy, family |
| Finding room for words | layout for bubbles and the subject, pins, and room for a long list |
| The page's state | playback, viewpoint, presses, measures, marks |
| Its views | app, stage, narration, tree, bubbles, composer, controls |
| The shaders | paint/, starting with scene |

The page uses Stet's look, icons, extra/gestures, extra/tree_view and extra/zoomable's buttons. It
leaves out `Zoomable` itself, which enlarges markup where this needs to move a camera,
widgets/tooltips, which attach to elements where these windows are only pixels, and
widgets/floating, which keeps a box inside the screen but not off other boxes. The only keys are
those of extra/gestures and the tree, Enter, Escape and Time's arrows, so it doesn't use
widgets/shortcuts. The tree isn't one of widgets/dialog's sheets, which would stop the city and Time
from being used, or one of extra/panes, since it lies over the picture. It has no columns to sort or
filter, so it isn't an extra/data_table. Double clicks aren't found by extra/gestures' `Taps`, which
only knows once the second is over, by when a list has opened or the focus has moved.
