# Reviews

All eight bugs in these two reviews have since been fixed. The owner has answered their four
questions, and each of those things stays as it is.

## 2027-01-08, at 2af81d0

Four bugs, all seen in the program as it's committed. None breaks a proved rule.

### Bugs, worst first

Each is in city 1, on a fresh page. Points are pixels from the top left of the screen, and times are
milliseconds on the rumour's clock.

1. **On a touch screen, the tap that chooses a window also presses whatever then appears under the
   finger.**
   - *Input:* at 844 by 390, tap once at (600, 319), a window near the quay. On other fresh pages,
     tap once at (250, 319), and at (192, 247), which is home 20000.
   - *Right answer:* the window is chosen, and the form waits for its secret to be worded, as
     README.md says and as it does for a mouse at those points.
   - *What it did:* the first tap also pressed "Let it slip", so a rumour began with a secret that
     the viewer never saw. The second pressed "Another window", so that window can't be chosen there.
     The third opened the "Who" list. At 390 by 760, a tap at (100, 490) opens that list too. After
     pinching to eight times about (195, 470), a tap at (40, 705) starts the rumour, one at
     (100, 655) chooses nothing, and one at (280, 655) changes the secret.
2. **A lit window's bubble says "Click or press Enter to open its family tree." when Enter won't.**
   - *Input:* with a mouse, choose home 20000 and click "Let it slip". Point at home 19999 once it's
     lit, and press Enter. Or pause at 60,000, click "Family tree" and "Close", point at home 34037,
     and press Enter.
   - *Right answer:* the tree opens at that window's branch, or else the bubble doesn't offer Enter.
     README.md says that the picture needs the focus, but the bubble doesn't, and the picture doesn't
     have it when a rumour begins.
   - *What it did:* in the first case, nothing. In the second, the tree opened at the truth
     (262 / 738), and not at home 34037's "… is hiding a second goldfish." (133 / 150). After a click
     on "Pause", Enter set the rumour playing again.
3. **A double click on a window chooses a different tenant.**
   - *Input:* at 1280 by 760, double-click home 20000, at (195, 482), without moving the mouse.
   - *Right answer:* home 20000, "on the thirteenth floor", as for one click. No other window was
     pointed at.
   - *What it did:* it chose a tenant "on the twelfth floor", with 80, 120, 200 or 300 ms between the
     clicks. Double clicks on four other windows each chose somebody else too.
4. **A tuba that starts in the first 1.5 seconds doesn't muddle the first telling.** The last closing
   note mentions this, but README.md doesn't.
   - *Input:* a rumour about home 20000, with a tuba at home 19997 from 1,000. The first telling is
     next door to it, and begins at 1,500. This was run through `Rumour.across`, for attempts 0 to 299.
   - *Right answer:* about 100 of those 300 tellings are misheard, since README.md says that one in
     three nearby will mishear while a tuba can be seen. With the tuba from 0, 101 are.
   - *What it did:* 3 were, as with no tuba. The same goes for a tuba from 1 or from 1,500.

### For the owner to decide

- **Should "New secret" be so easy to hit?** It throws the rumour and its tubas away for good, and
  the same window and secret then play out differently. It takes the place of "Let it slip" on a
  phone, and of half of "Follow the story" on the three screens tried. A quick double tap is ignored,
  but at 390 by 760 a second tap 0.7 seconds later lost the rumour from either button.
- **Should the outburst show when the subject is out of the picture?** Move the camera off home 20000
  at 883,040, and it's nowhere on the page. That's deliberate, but README.md called it proved that
  the outburst always has a place.

### What was tried

- **The proved rules of the ledger,** checked again from outside on 6,000 rumours in 51 cities, with
  random subjects and secrets and up to three tubas in the story's way, some after a rewind. They
  held, and no tuba changed an earlier conversation, quote, count of versions or order of the
  truth's children.
- **Seeds,** since building a city isn't proved to end: 100,000 random ones up to 4294967295 all
  built. Eleven odd addresses each gave a city or the notice.
- **The built page in Chromium,** with a mouse, fingers and keys, mostly with the drawing turned off.
  About 6,900 random steps, with resizes, rewinds and Back, gave no panic, no overlapping bubbles or
  pins, and no tree that disagreed with the tally.
- **28 screens,** from 390 by 760 to 2560 by 1080, with and without touch, the tree and the reveal.
  The controls, the zoom buttons and the narration never overlapped.
- **A city full of tubas,** from 127 clicks, none of which took half a second. Its 8,335 versions,
  53 pins and tree of 57 rows all showed properly, and the keys reached both ends of the tree.
- **Not tried:** a real GPU, a real phone, a pen, or any other browser. Fingers were Chromium's
  emulated ones.

## 2027-01-08, a second look, at eafa2b7

Four more bugs, all seen in the program as it's committed. None breaks a proved rule. The code
hasn't changed since the review above, so its four still stand.

### Bugs, worst first

Each is in city 1, on a fresh page, with the first secret offered. Points and times are as above.

1. **A double click on a row of the family tree starts a tuba, which changes the rumour for good.**
   - *Input:* at 1280 by 760, start a rumour about home 20000, at (195, 482), and pause at 60,000.
     Click "Family tree", let the camera settle, and double-click the row "… has borrowed a second
     goldfish.", at (952, 424).
   - *Right answer:* that branch is chosen, and the rumour still ends at 911,540 with 329 versions,
     as after one click. README.md says that using the tree never changes the rumour.
   - *What it did:* it chose the branch, and also started a tuba in a window that the tree had been
     covering. The rumour then ended at 893,799 with 477 versions, and a tuba can't be taken back.
     Eight of the nine children's rows in sight started one, with 80 to 300 ms between the clicks.
2. **While the camera follows the story, a double click on a dark window starts two tubas.**
   - *Input:* in the same rumour, press "Play" at 60,000. Two seconds later, double-click
     (1000, 500), with 150 ms between the clicks and without moving the mouse.
   - *Right answer:* one tuba, in the window that was pointed at, as when the rumour is paused.
   - *What it did:* it started a second, in another window, so the rumour's end changed twice. It
     did the same from 30,000, 45,000, 80,000 and 100,000, but not from 20,000.
3. **At 844 by 390, the page's own words can hide the subject for much of the rumour.**
   - *Input:* choose the window at (435, 100), near the summit, and look at 520,000 without touching
     the camera. Or choose (450, 100), or with a touch screen's controls (430, 318), and look at
     300,000.
   - *Right answer:* the subject's window is in sight. SPEC.md says that it "stays conspicuously
     dark", and this is one of the screens that the page is meant for.
   - *What it did:* the first was behind the narration, with its ring barely showing through, just
     as the caption said "Only one window is still dark." The second was behind the narration too,
     and the camera keeps it there from 200,000 to 600,000, in a rumour that ends at 726,415. The
     third was behind the controls.
4. **A double click on "New secret" also chooses the next tenant.**
   - *Input:* at 1280 by 760, start a rumour about home 20000. Two seconds later, double-click the
     middle of "New secret", at (889, 720).
   - *Right answer:* the page says "Choose a window", as after one click.
   - *What it did:* it chose a window that the viewer had never pointed at, and asked for its
     tenant's secret. It did the same at 1920 by 1080 and at 844 by 390.

### For the owner to decide

- **Should a click on the narration reach the windows behind it?** With the tree closed, it does,
  except on the list and the button. Paused at 60,000 as in bug 1, a click at (1202, 58), four
  pixels below "Family tree", started a tuba. So did one on the title, and one on the caption. The
  tuba's hint does show first, but the window can hardly be seen.
- **Should holding Time's thumb hold the clock?** While the rumour plays, it doesn't. Dragged back to
  57,809 and held still for two seconds, the thumb jumped to 74,676 when it was let go.

### What was tried

- **Double clicks** on the tree's rows, dark windows and seven buttons. Also a held Enter, a
  trembling click, the other mouse buttons, a drag let go over the controls, and Escape after eight
  different steps in the open tree. Only the cases above went wrong.
- **A pen,** as Chromium emulates one. Its first tap reads and its second acts, as README.md says.
- **Time,** by mouse, finger and keys, paused and playing, and with a touch that's cancelled.
- **A long secret, on six phone screens** from 320 by 568 to 844 by 390, through the form, the
  scandal, the reveal and the tree. At 844 by 390 the narration then covers the top of the subject's
  window during the scandal. Below the sizes that README.md names, "Family tree" overlaps the title
  at 667 by 375, and the controls cover the zoom buttons at 320 by 568.
- **One rumour watched to its end, and then 40 cities in one tab,** each with a shuffled secret. The
  Truth line always matched the form, nothing panicked, and the browser's memory levelled off.
- **720 rumours in 60 cities,** with the camera's pace worked out for four screens. At 1280 by 760
  they take from 104 to 233 seconds, and only three take over three minutes. At 3840 by 2160 most do.
- **Every home with no next door, in 20,000 cities.** Its witness is within three windows, so the
  first lamp is in the close-up.
- **A tuba at 500,000, and then another after a rewind,** 100 times. The first always still began.
- **Not tried:** a real GPU, phone or pen, a screen reader, or any other browser. The drawing was
  mostly turned off, except for pictures.
