# Cards in the Cistern

This is a card game for two players, made for people who like music and needn't know any theory.
Every card is a note that keeps ringing in a stone tank, and you score by making chords with
whatever still echoes. A dial shows each chord as a shape. At the end, the whole match plays back as
a slow piece, which you can keep, move to another key, save as a WAV file or send as a link. It's a
web page with no server, and it synthesizes all of its sound.

## Running it

It's written in Stet, whose pages are experimental. You need Node 22.15 or later, and the tests also
need Chromium and Python 3.10 or later.

    stet run --watch      # serves the game at http://127.0.0.1:8080
    stet test --scripts   # runs the tests, and the scripts that drive the built page
    stet prove            # proves the claims
    stet release          # writes the site to site/dist

## An example

While the game is being served, open this link to a finished piece:

<http://127.0.0.1:8080/#piece-echo-first-10-1a0a0b2c3c0a3a0a1b0b1b2a3c1a3a3b3c0c3a3a0a2a0z1z>

The page says "Azure wins by 14", with 35 for Amber and 49 for Azure. The dial shows the best turn,
a four-cornered shape called "Velvet +7", which is F♯ minor seventh.

Press "Hear the piece". A glassy note is struck every 2.4 seconds, beginning with low C, high C, low
F and middle A. On that fourth note, the dial joins F, A and C in a triangle called "Bright +4", and
you hear F major. The piece lasts about a minute. Press "Higher" to hear it a half step up.

## Playing a match

1. Pick one of the three computer opponents, or a friend at the same screen, and press "Begin".
2. Press a card in your hand to hear it and see its shape, and press it again to play it.
3. Draft one of the three face-up cards in its place.

The keys are 1 to 4 for the hand, A, S and D for the draft, M for the sound, and ? for the rules.

## The rules

### The game

- There are 36 cards, one for each note of three octaves. They ring for 7 turns at the bottom, and
  one fewer for each half octave, down to 2.
- A match has 24 turns, counting both players'. A turn is one play from a hand of four, and one
  draft, except that each player's last turn has no draft. Both hands are face up.
- A note counts for its printed turns, beginning with the one that it's played on. So a note of 2
  turns counts for its own player, and then for the reply.
- A card scores once, as it's played, even if its pitch is already ringing. It gets the best chord
  that it makes with the notes that count: 1 for a fifth; 3 for a suspended, diminished or augmented
  triad; 4 for a major or minor one; 7 for a seventh or a minor seventh; and 10 for a six-nine.
- Each lit pitch next to yours on the dial is a clash, which costs 2, so a score can go below zero.
  Chords and clashes ignore octaves.
- The higher score wins, with no handicap. Going second is a little easier, so you go second in your
  first match, and the lead then alternates.
- Drip counts what it leaves you at half its worth, and always drafts the left card. Echo looks two
  turns ahead, and Undertow four. For a play, that includes the turn being played.

### The saved match

- The browser keeps one match, and every tab follows it. Only a new match replaces it, and it waits
  while the shelf or a link is open.
- A new match asks first if it would replace an unfinished one in which a person has played, saved
  or not, or a finished one that couldn't be shelved. The match waits for the answer, and keeping it
  changes nothing. If another tab changes the save, the question closes and nothing is replaced.
- A tab that wakes stores nothing for 0.4 seconds, while it learns what the others have saved. A
  move that's due or pressed in that time is then made, unless the match has changed.
- A tab whose save has failed plays on, and tries again with each move. Once another tab has saved,
  it shows that match, and drops its own unsaved moves. But if it has a finished piece that couldn't
  be saved or shelved, it first waits until that's shelved or given up.

### The shelf and links

- Every finished match goes on the shelf, "My pieces", even one that was saved earlier. Pieces with
  the same deal and moves are one piece, which keeps its first entry.
- The shelf has the newest first, twenty to a page.
- Titles run "Piece 1", "Piece 2" and so on, and no number is used twice. A title of your own has up
  to 40 characters, where an emoji or a letter with its accents is one. A longer one is refused.
- A piece stays until someone presses "Remove", which asks first. It comes back, under a new number,
  only if someone keeps its link, or plays a second try to the very same end.
- No piece is dropped to make room. If one can't be stored, the page says so, and tries again before
  a new match and whenever the shelf changes. Once it's shelved, its match is also saved as
  finished, unless another tab has saved since.
- A damaged piece is left out, and its number stays used.
- Every tab shows the same shelf and record, and a change to one piece undoes no change to another.
  If an open piece is removed, its tab returns to the shelf.
- A link holds a finished match, with no title or label, and names its players Amber and Azure.
  Opening it keeps nothing, and "Keep this piece" shelves it under those names.

### The record and second tries

- The record counts each finished match against a computer once, even if its piece was kept from a
  link first, or has been removed or damaged. Second tries, links and matches with a friend never
  count.
- A match is known by its deal, opponent and seats. If it's ended twice, both pieces are shelved,
  and only the first ending that's stored counts.
- In "Turn by turn", a second try can begin just before any play that a person made, in any piece
  but a link's. It's a new match, in which the earlier plays count as played. So replacing it may
  ask first, even before a new card is played.

### Sound

- Turning the sound off silences every tab within half a second, echo and all, and turning it on
  brings nothing back. The switch makes no difference to a saved recording.
- Pausing, seeking and leaving a screen let the echo die by itself.
- Dragging "Position" is silent. A piece that was playing goes on from where it's let go.

### Another key

- Wherever a piece plays back, "Lower" and "Higher" move all of it by a half step, up to six either
  way, where that button is disabled. Between them is the distance, or "As played", which is how
  every piece opens.
- Every note that's heard is moved by just that distance, so a press fades out the old key, echo and
  all. If the piece is playing, the current turn begins again. Otherwise the press is silent, and
  the position stays. "Save as audio" records the key that's shown when it's pressed.
- The dial, the chord's name and the caption follow. Each note keeps its turns, and the chord is the
  one that was scored, with its root moved. While a piece is moved, the caption and the dial's
  description for screen readers name a note by its pitch alone.
- The key is never stored, put in a link or shared with another tab. The scores, the strip of notes
  and "Turn by turn" always show the match as it was played.

### Small screens

- A phone that's held sideways shows the dial, every card, both scores and what to do without
  scrolling. That layout is for any window that's wider than it's high, from 640 by 280 up to 1000
  by 480. The strip of notes and the legend of shapes are below.
- A card's pitch is in type of 14 pixels or more, and no hint covers it or its turns. That goes for
  every sideways screen from 640 by 280 up, and every upright one from 320 wide.
- At 390 by 844, "Turn by turn" shows ten turns or more.

## Limits

The page has been tried only in Chromium, and on no real phone. Nobody has judged its sound by ear.

### Tabs and storage

- A browser has no lock on its storage. If two tabs store within a few milliseconds, one's move may
  be lost, two pieces may share a number, and either of two endings may be the one that counts.
- Nothing tells a waking tab that it has caught up, so its wait goes by the clock, and is too short
  if the browser takes longer. There's no wait for a press after a sleep of under 1.5 seconds, or
  for a computer's move that's under 0.25 seconds late.
- A hidden tab whose timers are slowed to one a minute may make no computer's move until it's shown.
- If there's room for a finished piece but not for its last moves, a reload shows the match
  unfinished. It still counts once.
- Early releases stored scores without the deal and the seats (site/src/shelf_text.stet shows both
  kinds of key). Two such scores for different endings of one match both count. A match with such a
  score can count again if it's ended again, and its piece was removed, damaged or first kept from a
  link. A tab that still runs such a release doesn't see newer pieces against a computer.
- A tab that couldn't save "Sound" or "Hints" stops following those switches, so it may play on when
  another turns the sound off.
- A browser that's killed may lose its last minute of moves, pieces and results.
- A damaged piece isn't shelved again, even if its match is still the saved one.
- A match waits for a question only in the tab that asks. The computer may move in another, which
  closes the question.
- A title that's being typed is lost if another tab pushes its row to the next page.

### Screens

- A window that's over 1000 wide or 480 high may need scrolling to show the whole table. At 280
  wide, a piece's screen is too wide.
- With forced colors, the strip has no notes, and some icons and shapes can hardly be seen.
- The sound can't be turned off while "Turn by turn" is open.
- A title can be one invisible character.

## What's proved

These hold for every input, unless the code stops with an error. They cover the rules, what one tab
holds, and which tones it asks for. It's only tested that each screen uses the right rule and shows
its answer, that the browser gives back what any tab has stored, and that the tones become sound.

- **Notes.** A card counts for exactly the turns that the rules give it, and a lower note never has
  fewer than a higher one. The dial has each note that counts, once, and no other.
- **Chords.** The chord that scores is the one on the dial. It has the new note in it, its other
  notes all count, and no such chord is worth more. The clashes are exactly the neighboring pitches
  that count. No shape clashes with itself, and a shape of more notes is worth more.
- **Scores.** A play scores its chord less its clashes, which is from −4 to 10, and 0 in silence. No
  later move changes that. A player's score is the sum of their plays, and whoever has more leads.
- **Moves.** A move is accepted just when the rules allow it, and one that's refused changes
  nothing. No card is lost or doubled, and a draft replaces just the one of the three that's taken.
  A person and the computer never move for each other, though a save or a link that's been edited by
  hand can have any legal moves.
- **The computer.** It always finds a legal move, in the way of the match's own opponent, and it
  can't see the deck. Echo plays the card with the most points after your best reply is taken off,
  and Drip after half of it is. Neither plays a card when another would score as much and leave you
  less. Undertow's plays and drafts, and Echo's drafts, are the ones that they rate highest.
- **Replays.** A match's deal and moves replay as the same match, and so does the text that it's
  saved as. A second try has the original's deal, earlier moves, opponent and seats, and waits for a
  person's play on the chosen turn.
- **The shelf.** It lists each piece that was read once, highest number first, and reads only one
  that agrees with its checksum. A new piece replays as its match, and has a higher number than any
  that the tab has read. No ending is shelved twice, even after a removal. Renaming changes just
  that title, and can't bring a piece back. The rule for removing picks just that piece.
- **The record.** A match's first ending against a computer adds both scores. Nothing is added by a
  friend, a second try, a link, or a match whose score the tab has read. Of several scores that name
  one match, only one is counted. The wins, losses, draws and best are those of the counted scores.
- **The music.** A bar strikes its turn's card once, hums each note that counts, sounds each note of
  the chord that scored, and has no other pitch. A hum fills its bar and at most a quarter of the
  next, and a strike is no longer than its note's turns. The piece has bars just until its last note
  fades.
- **Another key.** A piece is moved by six half steps at most. Its tones, and the dial's notes,
  chord and clashes, are moved by just that distance, and are otherwise the same. A moved bar has no
  pitch that isn't lit on its dial.

The rest cover every screen, and also rest on Stet's experimental model of a page.

- **Saving.** A tab can only add moves to an unfinished match that it holds and a person has played
  in, and can't save over a finished one that has never been shelved, without a yes about that very
  match. It writes the match only after finding the stored text that it last noted.
- **Other writes.** "Remove" acts only after a yes about that piece. No press or timer stores
  anything until it has been through the wait for a waking tab.
- **The switch.** While a tab has its sound off, it starts no tone, except to record it. While it's
  on, and after a first press, each tone that a screen asks for reaches the synthesizer. This
  doesn't cover code that uses the browser's audio by itself.
- **Recordings and keys.** A recording has each bar once, in order, and in the key that it began
  with. Changing the key uses no storage, and asks for the old key to be silenced.

A saved match, a link or a shelved piece is also checked as the page runs. It's replayed by the
rules, and refused if any move breaks them. Indexes, ranges and `require` lines that the compiler
can't prove are guarded, and nothing claims that those guards never fail. Nor does anything prove
that two endings can't share their 80-bit checksum.

## What's only tested

- **The game.** Tests check that the deal is shuffled, and that each shape is the chord that its
  name says, with its points. Whole matches score as they do in a plain model.
- **The computer's ratings.** They match those of a plain search, at depths of 1 to 4. Over a few
  fixed deals, Undertow beats Echo and Echo beats Drip.
- **What the screens show and do.** Tests read back the dial, the hints and the scores through whole
  matches, and a playback in all thirteen keys. They also cover the words, the questions and when
  they're asked, keys, touch, who leads, making and opening links, and what moving a piece leaves
  alone.
- **Storage and tabs.** In generated runs, two tabs play, sleep, reload, run out of room and change
  the shelf, and are compared with plain models. Tests also check that a match is shelved as it
  ends, that a stored score still names its match, and that a removal leaves the other stored pieces
  alone. Scripts fill Chromium's real storage, and suspend a tab before nine kinds of write, to see
  that it waits long enough.
- **What you hear.** Tests find all 24 notes in a recording, at the right pitches and times, with no
  clipping. Scripts listen to the built page, and check that the switch and a change of key bring
  silence within half a second, with no click, and that bars don't pile up.
- **Size.** The cards are measured on 173 screens, and the sideways table through three whole
  matches. A shelf of 500 pieces opens within a second, and works by keys and by touch.

## The code

The program is in site/src, where a file's tests and styles have the same name as it does.

| Part | Files |
|-|-|
| The game's rules, with no vars or views | cards, echoes, chords, game, opponent, contest, notation |
| The shelf's rules, likewise | shelf, shelf_text, record, counting |
| What to show and say | scene, hints, narration, words, geometry |
| Sound | music composes it, synth makes it, speaker plays it, and recording and wav save it |
| The match in play | session holds it, pacing times the computer, and screen says where you are |
| Storage | save_slot has the match, archive the shelf, and preferences the switches. keeping says how safe the match is, and follows other tabs. waking deals with a tab that has slept |
| Screens | app, welcome, board, recital, my_pieces, help, question |
| Their parts | dial, tank, rows, card_face, prompt, shapes, roll, turn_table, top_bar, keys, sharing |

phone.tests checks the layout on phones, and helpers.tests and page_helpers.tests have what the
tests share. The plain models, such as model.tests, and the claims' spec functions may look like
copies of the code. Keep them apart from it, so that one slip can't change both.

The executable scripts in site/test drive the built page through `Tab`, in tab.py. The one in
site/slow counts gaps in the sound after a drag. It needs a quiet machine, so run it by hand, as it
says.

The page uses Stet's look, icons, dialog, toasts, shortcuts, data_table and its pagination. The
shelf is a list and not a data_table, since it has one order and no columns. The page leaves out
tooltips, since what a card would do is drawn on the dial, where a finger can get it too. It leaves
out tabs and menus, since all four choices of opponent fit on the first screen as radio buttons.
