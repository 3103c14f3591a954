# Reviews

## 2027-01-08, of commit ab23973

I drove the built page in Chromium, and found three bugs. Each needs the browser's storage to have
been full at some point. I found none in the game's rules or in moving a piece to another key.

### Bugs, worst first

These use three saved matches:

- M is `echo-first-10-1a0a0b2c3c0a3a0a1b0b1b2a`.
- W is `drip-second-23-1a0b0a2b0a2a1a3a2a3c0a2c3a1c1a0b1a0a0a3a3a1b3z`.
- F is `echo-first-10-1a0a0b2c3c0a3a0a1b0b1b2a3c1a3a3b3c0c3a3a0a2a0z1z`.

Each begins with eight pieces on the shelf, and storage filled as site/test/long_shelf.py fills it.
To "make room" is to remove Pieces 1 to 6.

**1. One move in an old tab wipes out another tab's match, with no question.**

- Input: save M. In tab A, play low B, which the page says it couldn't save. Open tab B, and make
  room. There, begin a match with a friend, answer "Give it up" about M, and play ten turns, which
  are all saved. Go back to A, and draft the left card.
- Right: the friends' match stays saved, or someone is asked about it. README.md says "Only
  beginning a new match replaces it", and that this asks first.
- Seen: the save becomes M with `0a` added. B's table changes from the friends' turn 11 to turn 14
  against Echo, the match that was given up. Neither tab asks or warns, and the ten turns are gone.
  If B plays M on to turn 19 instead, the same draft puts it back to turn 14.

**2. A match that's been shelved comes back unfinished, and counts twice in the record.**

- Input: save W, play middle B♭, and let the match end. The page says that the piece couldn't be
  kept. Make room. That warning goes, the piece is shelved, and the record against Drip is 1 win.
  Reload. If the table is on turn 24, play high F♯.
- Right: the reload shows the finished match, and the record stays at 1 win. README.md says "The
  record counts each finished match against a computer once", and that second tries never count.
- Seen: the reload shows turn 24 again, with no "Second try" label. After high F♯ the record is
  "1 win, 0 losses, 1 draw", and the one match is both Piece 9 (40 to 36) and Piece 10 (36 each).
  The general notice "Your changes couldn't be saved" had stayed up until the reload.

**3. A tab plays on after the sound is turned off in another.**

- Input: save F, and open tab A before filling storage. In A, press "Sound" twice, dismiss the
  notice, make room, and press "Hear the piece". Open tab B, and turn the sound off.
- Right: A is silent, since "Turning the sound off silences every tab within half a second".
- Seen: B saves the switch as off, with no warning. A's switch stays on, and its peak is 0.34 from
  one to four seconds later. A also plays on if storage is still full when B's switch is pressed,
  though B then says that it couldn't save.

### For the owner to decide

README.md names the first four of these, and I've seen each one.

- **A killed browser can lose a shelved piece.** README.md warns only of "its last minute of moves".
  I finished W, saw Piece 1 on the shelf, and killed Chromium 20 seconds later. The piece and its
  win were gone, and the match was back on turn 24.
- **A damaged piece is lost even when the page still has its match.** With F saved and its entry on
  the shelf cut short, the page plays F, and gives no warning. "Play again" replaces it without
  asking, and it isn't on the shelf.
- **Two pieces can share a number.** When two tabs kept different links in the same millisecond,
  both were number 1, in eight tries of eight. Neither was lost. A person can't press that fast.
- **The match waits for a question only in the tab that asks.** With the table open in a second tab
  on the computer's turn, the computer moves there, and "Give up your match" closes by itself.
- A title that's being typed is lost if another tab adds a piece, and so pushes its row to the next
  page.
- A title can be one invisible character, such as U+200B, which leaves its row with no name.

### What I tried that held

- 39 random matches as links, three in each of the 13 keys. All 1,102 bars agreed with a model of my
  own in the dial, the points, the chord's name, the clashes and the pitches sent to be played.
- Recordings of F at −6 and +6, while going to another piece and pressing its button too. Each had
  F's 24 notes in the right key, and peaked under 0.53.
- "Lower" and "Higher" by keys up to both limits, and "Higher" by touch at seven sizes from 320 by
  568 to 844 by 390, with no scrolling sideways. (At 280 wide, the page is 32 pixels too wide.)
- Double taps on "Remove" where "Remove it" appears under the finger. The second tap is ignored.
- Two tabs taking turns to the end of a match, a frozen tab, leaving the site and coming Back, and a
  whole match with storage turned off.
- Links that were cut short, badly escaped, unfinished or 400 KB long, and the largest deal number.
- Titles with emoji, 3,000 accents, markup and control characters.
- Shelves of 500, 5,000 and 20,000 pieces, which opened in 0.3, 0.4 and 1.2 seconds.

I tried no other browser and no real phone, and didn't judge the sound by ear.

## 2027-01-08, a second review, of commit 7e444c7

The code is the same as above, so I looked elsewhere, and didn't retry those three bugs. I drove the
built page in Chromium, and found three more. None needs full storage. M, W and F are as above.

### Bugs, worst first

In the first two, to "suspend" a tab is to send SIGSTOP to its renderer process, and to "wake" it is
to send SIGCONT. That stands in for a system that suspends a tab in the background. Chromium's own
freezing (`Page.setWebLifecycleState`) didn't show bug 4, in four tries.

**4. A tab that wakes on the computer's turn wipes out whatever was played since, with no press.**

- Input: save M. In tab A, play low B and draft the left card. Switch to another tab, and suspend A
  0.3 seconds later, while Echo is "listening". Open the page in tab B, and do one of the three
  things below. Then wake A, and press nothing.
- Right: B's match stays, and A follows it. README.md says "The browser keeps one match, and every
  tab follows it. Only beginning a new match replaces it", that this asks first, and that the record
  counts each match once.
- Seen: the save becomes M with `0a1` added, and B's table goes to turn 14 against Echo. Nothing
  asks or warns.
  - If B played on to turn 21, those turns are lost. That was so in 12 tries of 12, with A hidden,
    brought to the front, or in its own window. It was also so in 4 of 4 with no signal, when a
    script kept A busy for 22 seconds instead.
  - If B gave M up and played ten turns with a friend, that whole match is lost, also after a
    reload (3 of 3).
  - If B finished M, always playing the first card and drafting the left one, it's shelved at 21 to
    46 and then comes back unfinished. Finishing it with the second card each time makes the record
    "2 losses" for one match. If A isn't suspended, the match stays finished, with 1 loss.

**5. A tab that wakes brings back a removed piece, or undoes its title.**

- Input: save W, and open two tabs. In A, play middle B♭. Suspend B 0.7 seconds later, while the
  last note rings out. When the match has ended, open "My pieces" in A, and either remove Piece 1 or
  rename it "Rain". Wait two seconds, and wake B.
- Right: the shelf stays as A left it. README.md says that a removed piece comes back "only if
  someone keeps its link, or plays a second try to the very same end", and the shelf's ticket says
  that it "never comes back by itself".
- Seen: the removed piece is back as "Piece 1", or "Rain" is "Piece 1" again, in 12 tries of 12. If
  B is suspended before the card is played, nothing goes wrong (12 tries).

**6. Dragging "Position" while a piece plays breaks up the sound for seconds afterwards.**

- Input: save F, and press "Hear the piece". Three seconds in, drag the slider from turn 1 to about
  turn 21, back, and there again, at about a second each way. Let go.
- Right: the piece plays on cleanly from there, as it does after a single sweep.
- Seen: Chromium's `AudioContext.playbackStats` counts 400 to 650 underruns, which is 4 to 6 seconds
  of sound that wasn't ready in time (5 tries of 5). They go on at 100 a second for about five
  seconds after letting go. Two sweeps gave 222, and six gave 983. The same drags while paused, and
  then "Resume", gave none. This was on four cores with little else running, so the figures will
  differ elsewhere. I didn't hear it by ear.

### For the owner to decide

- **A card's pitch is too small to read on a short sideways screen.** The letter's font is 17 pixels
  at 667 by 375, 9 at 800 by 304, and under 6 at 640 by 280. That last is about what a phone that's
  360 high leaves under a browser's bars. The tests stop at 360 high, but README.md gives the layout
  no least height.
- With forced colors, as in a high-contrast theme, the strip has no notes in it. In a light one,
  "Sound", "Hints" and the key's shapes can hardly be seen.
- While "Turn by turn" is open over a piece that's playing, M doesn't turn the sound off, and the
  switch can't be pressed.

### What I tried that held

- 3,359 random presses, keys, reloads, links and Backs in two windows, with the page's pauses
  shortened. There was no error, no number or match was stored twice, and no stored piece changed
  after a press on anything but "Remove it" or "Save".
- Recordings of the five densest of 400 random matches, as played or at −6. Each peaked under 0.55,
  and ended in silence.
- 24 quick presses of "Lower" and "Higher", and 40 quick tries of cards. The sound kept up.
- Keys behind the rules' dialog, with Ctrl, Alt or ⌘, and with Caps Lock, and Enter held on a card.
- Double presses on "Begin a new match", "Try again from here" and the draft, and triple ones on a
  card, by mouse and by touch. None gave a match up or made a move too many.
- Sorting "Turn by turn" and then trying again, and a press on each of the strip's 24 notes.
- A link with `/index.html?x=1` in it, and Back to it. A damaged save, and damaged preferences.
- The table at 16 more sizes, from 320 by 568 to 1366 by 620, with no scrolling sideways.

I tried no other browser and no real phone, so I can't say how often a phone suspends a tab at the
moments that bugs 4 and 5 need.
