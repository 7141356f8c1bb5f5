# Have You Heard About Upstairs

This is a small world to watch and to meddle with. You give one tenant a secret, and it crosses a
city of forty thousand windows, changing colour as it changes words. At last the person it's about
hears it, fails to recognise it, and happily passes it on. It's written in Stet, and needs a browser
that has WebGPU.

## Your first rumour

Run this in the project's folder, and open http://127.0.0.1:8080.

    stet run

1. You'll see a dark cliff of apartments at dusk. Press **Choose one for me**, or click any window.
   The camera closes in, and a form offers you a secret that you can reword.
2. Press **Let it slip**. If you changed nothing, the secret is "The baker on the ninth floor has
   bought a second goldfish." A neighbour's window turns gold, and the page says "Next door has
   noticed."
3. The news goes over balconies, down pipes, along walkways and through tin-can telephones. Each
   mishearing starts a patch of a new colour. Point at any lit window to read what it heard.
4. When the count reaches "39,999 of 40,000 homes", only the baker's window is dark. A few versions
   with no truth left in them race back to it, and the baker is scandalised by the first to arrive.
5. The page says "And this is how it got there.", and lists each mishearing on the way.

That takes two or three minutes, and each window gives different mishearings.

## The words used here

- The **subject** is the tenant whom the rumour is about.
- A story has five **details**: who, where, did what, how many and of what. A **version** is one
  wording of it, and the **truth** is the version that you gave.
- The **glimpse** begins a rumour. It's when a neighbour sees the truth for themselves.
- The **ledger** is the record of the glimpse and of every conversation, or **telling**, after it.
  It's worked out in full beforehand, and the page plays it back.
- A window's **thread** is the line of tellings that leads from the glimpse to it.
- The **race** comes once all but the subject have heard. **Runners** relay a few versions back to
  the subject, and the thread that gets there first is the **winning chain**.
- The **hush** is the dimming of the city's lamps from the race on, which makes the runners stand out.
- The **reveal** is the ending. The winning chain glows, its mishearings are listed, and a numbered
  **pin** marks where each one happened.
- The **narration** is the panel of words at the top. The **controls** are the bar at the bottom,
  which has the **Time** slider and the **tally** of homes and versions.
- A **bubble** holds the words beside a window. You get one by pointing, and the page shows others,
  called **quotes**, as things happen.

## What you can do

### Look round

- **Point at a window** to read its version and see its thread.
- **Drag, scroll or pinch** to move the camera. Time slows as you come close.
- **Pause, or drag Time** to rewind. Holding Time's thumb doesn't pause.
- **Press "New secret"** to start again. It needs no confirming.
- **Press "Another city"** to build another from a new seed, which goes in the address, as in
  `/?city=42`. Back and Forward move through the cities that you've visited, and each arrives dark. A
  seed that isn't a whole number from 0 to 4294967295 gets city 1, and a notice that says so.

### Start a tuba

Click a dark window, and its tenant starts tuba practice. The tuba is **out**, and can be seen, from
then until it's put away.

- **One in three of those nearby will mishear** while it's out, so the rumour goes differently from
  then on. If you rewind and start another, the first still begins at its own time, and none can be
  taken back.
- **Its player is too busy to gossip,** and their bubble says so. They hear the story and light up
  like anybody else, and they finish a telling that's under way, but they begin none while it's out.
- **If the story has no way round, one player gives in,** since everybody has to hear before the
  race. When the town has been silent for five seconds with homes still to tell, the player who has
  kept a neighbour waiting longest puts their tuba away, and gossips. The others play on, unless the
  story gets stuck again.
- **The rest are put away once all but the subject have heard.** That's when the race begins, unless
  two neighbours still have to wear the truth away.

### Read the family tree

Click a lit window, or press "Family tree". A **branch** is a version together with the versions that
led to it from the truth, so there can be more branches than the tally has versions. It's born when a
home first finishes hearing it. That home is its **birthplace**, and gives it its hue. A lit window
belongs to the branch that it last heard, and a branch's **family** is itself and all its descendants.

- **The tree lists** the chosen branch's ancestors from the truth down, the branch itself, and its
  children. The largest family comes first, and a tie goes to the older.
- **Each row counts** the homes that have its branch now, and those in its family. Its bar is the
  family's share of all who have heard. A branch that no home has any longer stays, with 0.
- **The chosen family shines, and other lamps are dimmed.** The hush spares the family too, so each
  of its lamps is as bright as before the race, whether or not a runner has called there. Sparks and
  threads, such as the winning chain, glow as usual.
- **A marker shows the birthplace.** "Go to its birth" pauses at that moment, close on that window.
- **The tree follows Time.** Rewinding past the chosen branch's birth chooses its nearest ancestor
  that has been born, or else the truth, and going forward doesn't undo that.
- **Opening it doesn't pause,** and a tuba leaves it open at the same branch. It takes the place of
  the narration's list and the pins. "Close", Escape, a new secret or a change of city closes it.

## Fine points

### Clicks and taps

- **On a touch screen, a first tap only reads a window.** A second tap on the same one starts its
  tuba or opens its branch, however long after. Any other tap, even on the controls, makes the next
  tap a first one. So does a drag, a pinch, a turn of the wheel, or the window lighting up or going
  dark in between. A pen counts as a finger.
- **A click or a tap acts only on what was there when it came down,** whatever the camera or the
  page's words have done since.
- **A double click does just what one click does.** That's two clicks with at most half a second
  between them, and no move of the mouse. The zoom buttons, "Another city", "Another secret", "Play"
  and "Pause" count every press, as do Time and the form's lists.
- **The window that opened the tree stays pointed at until the mouse moves,** though the camera may
  move over for the tree. Here and in a double click, less than four pixels isn't a move.
- **With the tree closed, a click on the narration's title or caption reaches the window behind it.**

### Keys

- **With the picture focused,** the arrow keys, `+`, `-` and `0` move the camera. Enter then clicks
  the window in the middle, or in the middle of what a long list leaves. A bubble offers Enter just
  when it would open that window's branch, which needs that focus.
- **With Time focused,** an arrow key moves it by five seconds.
- **In the tree,** the arrow keys, Home and End reach every row, and Enter or Space chooses one. The
  focus stays with its branch as the rows change order.

### What keeps out of the way

The page is meant for screens from 390 by 760 and 844 by 390 upward.

- **Bubbles move aside** for each other and for the narration, and for the controls if that isn't
  far. A window that's out of the picture gets no bubble, even for the subject's outburst.
- **Pins that would crowd each other move aside,** and each keeps a line to its window.
- **The subject stays in sight** while the camera follows the story. If the narration, the form, the
  controls or the zoom buttons would cover their window, the city slides just clear. If you then take
  the camera, it eases back within its usual bounds.
- **The city moves clear of a long list.** Close-ups and "Show all" keep clear of the tree, and a
  camera that you've placed yourself slides over if the tree would cover the window that you clicked.
  While the camera follows the story, it keeps clear of the reveal's list too, which scrolls under
  its Truth line.

## What is proved

These hold for every input. They cover what the page is given to show. No proof covers the page's
state, its drawing or wording, or its answers to clicks, taps and keys.

### Of every city that gets built

- **It has exactly 40,000 homes, and no one home's silence can keep news from the others.**
- **Homes that talk are under 34 columns and 60 rows apart.**

Those two are checked each time that a city is built, and it's the check that is proved. If a draft
fails it, as that of city 9083 does, the seed draws another.

### Of every rumour, whatever its city, subject, secret and tubas

- **Everything traces back to the glimpse,** which falls to the subject's nearest acquaintance. After
  that, someone who has already heard tells someone that they know.
- **Nobody is in two conversations at once,** and a teller passes on the last version they heard.
- **A retelling changes at most one detail.** The hue changes just when a detail does, by at least 20
  degrees round the colour wheel. The slightest kind of mishearing moves it by at most 30.
- **The truth is gold, and no other version is.** Every false version's hue is at least 20 degrees
  from gold, and none is a lime. Two false versions may share a hue, and one wording may have two.
- **The subject never hears a version that has any of the original details.**
- **Some version always gets there.** Working the ledger out always ends, and can't panic unless its
  clock overflows. If the town hasn't worn the truth away, two neighbours talk it over until they have.
- **Everybody hears, and the subject hears last,** and only once. They then pass it on, to somebody
  other than the one who told them.
- **Nobody begins a telling while their tuba is out, and none is out from the race on.** That holds
  of the tubas that are shown, too. No tuba changes its player or its start. That none is put away too
  soon is only tested.
- **A chance of a mishearing is taken for the moment at which its telling begins,** and a tuba that
  hasn't begun makes no difference to it. That one which is out makes it one in three is only tested.

### Of the windows, at any moment

- **A window's version is from the last conversation that it has finished hearing.** It has none
  until it has finished one, and the tally counts just the homes that have.
- **The subject has no version while any other home has none,** and by the end they all have one.
- **A lamp is lit only by a conversation.** It's in the listener's window, has the hue of what they
  heard, and lights as the conversation ends. Every home's first conversation has a lamp. That a home
  which is told again changes its lamp is only tested.
- **The winning chain is made of real conversations,** each passing on the one before, from the
  glimpse to the subject.
- **A mishearing is quoted only after it has really happened.**

### Of the family tree, at any moment

- **Each lit window is in exactly one branch,** whose versions are just those along its thread. A
  branch is born when a home first finishes hearing it.
- **The counts add up.** A branch counts just the windows that are in it. A family's count is its own
  homes plus its children's families, and the truth's family has as many homes as the tally.
- **The rows are in the order [given above](#read-the-family-tree),** and a rewind falls back on the
  ancestor given there. Every child that has been born is listed, and no branch is before its birth.
- **Just the branches outside the chosen family are dimmed,** and each lamp belongs to the branch of
  the conversation that lit it.

### Of where words are put, given the sizes that the browser reports

The first two are about windows that are in the picture.

- **The bubble being read always has a place, and a quote is never put over it.** Both are on the
  screen and off the narration, if there's room for them there. They may cover the controls.
- **A quote is left out only if there's no room for it anywhere,** beside the narration and the
  bubble being read. With nothing being read, the telling to the subject and their outburst always
  have a place.
- **A pin that's given a place is on the screen, and off the narration, the controls and every other
  such pin.** That there's a place for it is only tested. One that has none stays on its window.
- **The place that's found for the subject's window is on the screen, and off the narration, the
  controls and the zoom buttons,** if there's room for it anywhere. One that's already on the
  screen and six pixels clear of them isn't moved. That there's room, that the place is the nearest,
  and that the camera takes the window there, are only tested.
- **When the city moves over for the tree or the reveal's list, their shares of the screen don't
  overlap.** On the screens that the page is meant for, each share is at least 300 by 250.

## What is only tested

Any rule above that isn't listed as proved is at most tested, and so are these. "Three screens" means
the two smallest that the page is meant for, and one of 1280 by 760.

- Building a city ends, and doesn't panic. The tests try a few hundred seeds, and
  slow/every_city.stet tries the million that "Another city" draws from. An address can name others.
- A seed always builds the same city, in which each home has a window of its own. The city's check
  refuses no network that news can get round, which is tried on all those of six homes.
- The first lamp is next door if there's a window there, and is always in the close-up.
- A rumour has many versions, in many colours. The proofs would allow a town in which nobody
  misheard. Three rumours, one of them with a tuba, are also held to their exact words and times.
- Different details read as different words. The proofs only know them as numbers.
- A tuba muddles people just while it's out, from the first telling on. Its player's rules are
  tried with thousands of villages, and a few rings of tubas in a city.
- A tuba changes nothing that happened, or was quoted, before it began, and it renumbers no branch
  that has been born. That's tried with several tubas and rewinds.
- Reading a window or using the tree never changes the rumour. That's tried with a mouse and with
  fingers, but no pen.
- Double clicks are tried at random on three screens, and taps wherever the form will appear on a
  phone.
- On three screens, bubbles are measured rightly, have room and point to their windows. The tree and
  the reveal's list keep to their share, and the Truth line stays in sight. Twenty pins find room,
  wherever their windows are. At a touch screen's sizes, the controls keep off the zoom buttons.
- Keeping the subject in sight is tried once the camera has settled, on three screens, with the
  longest secret, at the summit, on the quay and at both ends of town.
- As many windows shine as a family's count says. A dimmed lamp keeps its hue, so it's gold only for
  the truth, and is more vivid than a dark window. That's read from windows eight pixels wide. From
  across the harbour, a dimmed lamp blends with its wall.
- The page's words and pixels match what it's given. The same goes for the count of versions, and for
  turning addresses and times into the GPU's numbers. Tests read pixels for the sky, the water, a
  boat, lamps, silhouettes, sparks, pipes, walkways, strings, tubas, threads, the subject's ring and
  the birthplace's marker, and read the windows all round the edge of the picture.

Apart from working out the ledger, indexes and sums are checked as the page runs, where they aren't
proved. Roofs, gulls, cats and other ornaments have only been looked at.

## For its next programmer

### Checking it, and how long things take

These times are for four cores. The tests are slow because Chromium draws the GPU's work in software.

    stet test site/src/tree.tests       # one file's tests: from seconds to several minutes
    stet prove --thorough               # about a minute at first, and then seconds
    stet test --thorough --scripts      # ten to twenty minutes
    stet build slow/every_city.stet && tmp/every_city    # about a quarter of an hour

The page stops for up to half a second to work out a rumour, at the start and at each tuba. The open
tree counts every home on each frame, which takes about 3 ms. The page has only been run on a
software GPU, so its frame rate on a real one hasn't been measured.

### The code

It's all in site/src, and most files have their tests beside them.

| For | Read |
|-|-|
| The rules | story, network and ledger, and then rumour, with its gossip and race |
| Tubas | tuba, and then gossip, where they take effect |
| The odds and the words | luck, vocabulary |
| The city | architecture, grid, means and draft, and then city, which checks for bottlenecks |
| Playing a rumour back | timeline, hearings, highlights, director, camera |
| The family tree | genealogy, family |
| Places on the screen | geometry, and then layout for bubbles and the subject, pins, and sharing for a long list |
| What a click, a tap or a key does | input |
| The page's state | playback, viewpoint, measures, marks |
| Its views | app, stage, narration, version, tree, bubbles, pinboard, composer, controls |
| The shaders | paint/, starting with scene |
| The tests' helpers | samples.tests for the usual rumour and screens, looking.tests to open the page and read it, and pointing.tests to click, tap and drag |

### Which of Stet's parts it uses

The page uses Stet's look, icons, extra/gestures, extra/tree_view and extra/zoomable's buttons. It
leaves these out:

- `Zoomable` itself enlarges markup, where this needs to move a camera.
- widgets/tooltips attach to elements, and these windows are only pixels.
- widgets/floating keeps a box inside the screen, but not off other boxes.
- widgets/shortcuts isn't needed, since the only keys are those of extra/gestures and the tree,
  Enter, Escape and Time's arrows.
- widgets/dialog's sheets would stop the city and Time from being used beside the tree. The tree
  isn't one of extra/panes either, since it lies over the picture, or an extra/data_table, since it
  has no columns to sort or filter.
- extra/gestures' `Taps` only knows of a double click once the second click is over, by when a list
  has opened or the focus has moved.
