# Reviews

## 2027-01-08, of commit ab23973

I drove the built page in Chromium, and found three bugs. Each needs the browser's storage to have
been full at some point. I found none in the game's rules or in moving a piece to another key.

### Bugs, worst first

These use three saved matches:

- M is `echo-first-10-1a0a0b2c3c0a3a0a1b0b1b2a`.
- W is `drip-second-23-1a0b0a2b0a2a1a3a2a3c0a2c3a1c1a0b1a0a0a3a3a1b3z`.
- F is `echo-first-10-1a0a0b2c3c0a3a0a1b0b1b2a3c1a3a3b3c0c3a3a0a2a0z1z`.

Each begins with eight pieces on the shelf, and storage filled as site/test/long_shelf.py fills it.
To "make room" is to remove Pieces 1 to 6.

**1. One move in an old tab wipes out another tab's match, with no question.**

- Input: save M. In tab A, play low B, which the page says it couldn't save. Open tab B, and make
  room. There, begin a match with a friend, answer "Give it up" about M, and play ten turns, which
  are all saved. Go back to A, and draft the left card.
- Right: the friends' match stays saved, or someone is asked about it. README.md says "Only
  beginning a new match replaces it", and that this asks first.
- Seen: the save becomes M with `0a` added. B's table changes from the friends' turn 11 to turn 14
  against Echo, the match that was given up. Neither tab asks or warns, and the ten turns are gone.
  If B plays M on to turn 19 instead, the same draft puts it back to turn 14.

**2. A match that's been shelved comes back unfinished, and counts twice in the record.**

- Input: save W, play middle B♭, and let the match end. The page says that the piece couldn't be
  kept. Make room. That warning goes, the piece is shelved, and the record against Drip is 1 win.
  Reload. If the table is on turn 24, play high F♯.
- Right: the reload shows the finished match, and the record stays at 1 win. README.md says "The
  record counts each finished match against a computer once", and that second tries never count.
- Seen: the reload shows turn 24 again, with no "Second try" label. After high F♯ the record is
  "1 win, 0 losses, 1 draw", and the one match is both Piece 9 (40 to 36) and Piece 10 (36 each).
  The general notice "Your changes couldn't be saved" had stayed up until the reload.

**3. A tab plays on after the sound is turned off in another.**

- Input: save F, and open tab A before filling storage. In A, press "Sound" twice, dismiss the
  notice, make room, and press "Hear the piece". Open tab B, and turn the sound off.
- Right: A is silent, since "Turning the sound off silences every tab within half a second".
- Seen: B saves the switch as off, with no warning. A's switch stays on, and its peak is 0.34 from
  one to four seconds later. A also plays on if storage is still full when B's switch is pressed,
  though B then says that it couldn't save.

### For the owner to decide

README.md names the first four of these, and I've seen each one.

- **A killed browser can lose a shelved piece.** README.md warns only of "its last minute of moves".
  I finished W, saw Piece 1 on the shelf, and killed Chromium 20 seconds later. The piece and its
  win were gone, and the match was back on turn 24.
- **A damaged piece is lost even when the page still has its match.** With F saved and its entry on
  the shelf cut short, the page plays F, and gives no warning. "Play again" replaces it without
  asking, and it isn't on the shelf.
- **Two pieces can share a number.** When two tabs kept different links in the same millisecond,
  both were number 1, in eight tries of eight. Neither was lost. A person can't press that fast.
- **The match waits for a question only in the tab that asks.** With the table open in a second tab
  on the computer's turn, the computer moves there, and "Give up your match" closes by itself.
- A title that's being typed is lost if another tab adds a piece, and so pushes its row to the next
  page.
- A title can be one invisible character, such as U+200B, which leaves its row with no name.

### What I tried that held

- 39 random matches as links, three in each of the 13 keys. All 1,102 bars agreed with a model of my
  own in the dial, the points, the chord's name, the clashes and the pitches sent to be played.
- Recordings of F at −6 and +6, while going to another piece and pressing its button too. Each had
  F's 24 notes in the right key, and peaked under 0.53.
- "Lower" and "Higher" by keys up to both limits, and "Higher" by touch at seven sizes from 320 by
  568 to 844 by 390, with no scrolling sideways. (At 280 wide, the page is 32 pixels too wide.)
- Double taps on "Remove" where "Remove it" appears under the finger. The second tap is ignored.
- Two tabs taking turns to the end of a match, a frozen tab, leaving the site and coming Back, and a
  whole match with storage turned off.
- Links that were cut short, badly escaped, unfinished or 400 KB long, and the largest deal number.
- Titles with emoji, 3,000 accents, markup and control characters.
- Shelves of 500, 5,000 and 20,000 pieces, which opened in 0.3, 0.4 and 1.2 seconds.

I tried no other browser and no real phone, and didn't judge the sound by ear.
