# Cards in the Cistern

A card game for two, in which every card is a note that keeps ringing in a stone tank. Finish a
shape on the dial with whatever still echoes, and you score a chord. At the end the whole match
plays back as a slow piece, which you can move to a key that suits your voice, save as a WAV file or
send as a link. The page synthesizes all of its sound. Every piece is kept on a shelf, from which
you can hear it again, or take its match up from any turn of yours.

Pick one of three computer opponents, or a friend at the same screen. Press a card to hear it and
see its shape, press it again to play it, and then draft one of the three face-up cards. The keys
are 1 to 4 for the hand, A, S and D for the draft, and ? for the rules.

    stet run --watch      # serves it at http://127.0.0.1:8080
    stet test             # needs Node 22.15 or later, and Chromium
    stet test --scripts   # also drives the built page, which needs Python 3.10 or later
    stet prove
    stet release          # writes the site to site/dist

It's written in Stet, whose pages are experimental. It has been tried only in Chromium.

## The rules

- There are 36 cards, one for each note of three octaves. They ring for 7 turns at the bottom, and
  one fewer for each half octave, down to 2.
- The turn that a note is played on is the first of its printed turns, and each player's turn is
  one. So a note of 2 turns counts for its own player, and then for the reply.
- A match has 24 turns. A turn is one play from a hand of four, and one draft, except that each
  player's last turn has no draft. Both hands are face up.
- A note scores the best chord that it makes with the notes that count: 1 for a fifth; 3 for a
  suspended, diminished or augmented triad; 4 for a major or minor one; 7 for a seventh or a minor
  seventh; and 10 for a six-nine. Each clash costs 2, and a score can go below zero.
- Chords and clashes ignore octaves. A clash is with each lit pitch next to yours on the dial.
- A pitch that's already ringing can be played again, and scores its best chord. "Scores once" means
  one chord for each card, on the turn that it's played.
- The higher score wins, and the first player gets no handicap. Going second is a little easier, so
  you go second in your first match, and the lead then alternates.
- Drip counts what it leaves you at half its worth, and always drafts the left card. Echo looks two
  turns ahead, and Undertow four. For a play, that includes the turn being played.
- The browser keeps one match, and every tab follows it. Only beginning a new match replaces it.
- A new match asks first, if the kept one is unfinished and a person has played a card in it. That
  goes for a match that the browser couldn't save, too. The match waits for the answer, and keeping
  it changes nothing. If another tab changes the save, the question closes and nothing is replaced.
- A tab that wakes stores nothing for 0.4 seconds, while it hears what the others have saved. A move
  that's due or pressed in that time is then made, unless the match has changed.
- A tab whose save has failed plays on, and tries again with each move. Once another tab has saved,
  it shows that match, and drops its own unsaved moves. But if it has a finished piece that couldn't
  be saved or shelved, it first waits until that's shelved or given up.
- A link holds a finished match, names its players Amber and Azure, and leaves the visitor's own
  match alone.
- Turning the sound off silences every tab within half a second, echo and all, and turning it on
  brings nothing back. Pausing, seeking and leaving a screen let the echo die by itself. The switch
  makes no difference to a saved recording.
- Dragging "Position" is silent. A piece that was playing goes on from where it's let go.
- A phone that's held sideways shows the dial, every card, both scores and what to do without
  scrolling. That layout is for any window that's wider than it's high, from 640 by 280 up to
  1000 by 480. The strip of notes and the key to the shapes are below.
- A card's pitch is in type of 14 pixels or more, and no hint covers it or its turns. That goes for
  every sideways screen from 640 by 280 up, and every upright one from 320 wide.

### The shelf, the record and second tries

- Every match that ends goes on the shelf, "My pieces", and stays there until someone removes it. So
  does a finished match that was already saved. Pieces with the same deal and moves are one piece,
  which keeps its first entry.
- Titles run "Piece 1", "Piece 2" and so on, and no number is used twice. A title of your own has up
  to 40 characters, where an emoji or a letter with its accents is one. A longer one is refused.
- "Remove" asks first. A removed piece comes back, under a new number, only if someone keeps its
  link, or plays a second try to the very same end.
- The shelf has the newest first, twenty to a page. The saved match waits while it's open.
- "Keep this piece" shelves a link's piece, as Amber's and Azure's. Opening a link keeps nothing,
  and a link has no title or label in it.
- The record counts each finished match against a computer once, even if its piece was kept from a
  link first, or has been removed. Second tries, links and matches with a friend never count.
- If a match is ended twice, both pieces are shelved, and only the first ending that's stored
  counts. A match is known by its deal, opponent and seats.
- A second try begins just before a play that a person made, in any piece but a link's. It's a new
  match, in which the earlier plays count as played. So replacing it asks first if it holds any play
  of a person's, even before a new card is played.
- Every tab shows the same shelf and record, and a change in one undoes no other piece's. If an open
  piece is removed, its tab returns to the shelf.
- No piece is dropped to make room. If a finished match can't be stored, the page says so, asks
  before a new match replaces it, and tries again then and whenever the shelf changes. Once it's
  shelved, it's also saved as finished, unless another tab has saved since.
- A damaged piece is left out. Its number stays used, and its match stays in the record.
- At 390 by 844, "Turn by turn" shows ten turns or more.

### Hearing a piece in another key

- Wherever a piece plays back, "Lower" and "Higher" move all of it by a half step, up to six either
  way. Between them is "As played", or the distance. At the limit, that button is disabled.
- Every note that's heard, live or recorded, is moved by just the distance that's shown. So a press
  fades out what's ringing in the old key, echo and all.
- The dial, the chord's name and the caption follow. Each note keeps its turns, and the chord is the
  one that was scored, with its root moved. While a piece is moved, the caption and the dial's
  description for screen readers name a note by its pitch alone.
- If the piece is playing, a press begins the current turn again. Otherwise it's silent, and the
  position stays.
- "Save as audio" records the key that's shown when it's pressed.
- Every piece opens "As played". Moving it changes nothing that's saved, shelved or sent, and
  nothing in another tab. The scores, the strip of notes and "Turn by turn" stay as played.

## Limits

Of tabs and storage:

- A browser has no lock on its storage. If two tabs store within a few milliseconds, one's move may
  be lost, two pieces may share a number, and either of two endings may be the one that counts.
- Nothing tells a waking tab that it has heard everything, so its wait goes by the clock. It's too
  short if the browser takes over 0.4 seconds. There's none for a press after a sleep of under 1.5
  seconds, or for a computer's move that's under 0.25 seconds late.
- A hidden tab whose timers are slowed to one a minute may make no computer's move until it's shown.
- If there's room for a finished piece but not for its last moves, a reload shows the match
  unfinished. It still counts once.
- A match that was counted twice before this version stays so. One that ended before this version
  can count again if it's ended again, and its piece was removed, damaged or first kept from a link.
  A tab that still runs an older version doesn't see new pieces against a computer.
- A tab that couldn't save "Sound" or "Hints" stops following those switches, so it may play on when
  another turns the sound off.
- A browser that's killed may lose its last minute of moves, pieces and results.
- A damaged piece isn't shelved again, even if its match is still the saved one.
- A match waits for a question only in the tab that asks. The computer may move in another, which
  closes the question.
- A title that's being typed is lost if another tab pushes its row to the next page.

Of screens:

- A window that's over 1000 wide or 480 high may need scrolling to show the whole table. At 280
  wide, a piece's screen is too wide.
- With forced colors, the strip has no notes, and some icons and shapes can hardly be seen.
- The sound can't be turned off while "Turn by turn" is open.
- A title can be one invisible character.

## What's proved

These rules are proved for every input, unless the code stops with an error. Three gaps apply to all
of them:

- **Screens.** That each screen uses the right rule, with the right turn, key and opponent, and
  shows its answer, is only tested.
- **Storage and tabs.** The proofs cover what one tab holds. That the browser stores it and gives it
  back, and that the tab has what other tabs have saved, are only tested.
- **What you hear.** The proofs cover which tones are asked for. Turning them into sound or a WAV
  file, and fading out what's already ringing, are only tested.

### The game

- **Notes.** A card has the number of turns that the rules give it, and counts on exactly that many.
  A lower note never has fewer than a higher one.
- **The dial.** Each place has every note of its pitch that counts, once, and no other. A turn's
  chord is the one that was scored.
- **Chords.** The chord that scores has the new note in it, its other notes all count, and no such
  chord is worth more. The clashes are exactly the neighboring pitches that count, each once. That
  each shape is the chord that its name says, with the points listed above, is only tested.
- No shape clashes with itself, a shape of more notes is worth more, and a note that's played into
  silence scores 0. No note scores more than 10 or less than −4.
- **Scores.** Each play scores once: its chord's points, less 2 for each clash. No later move
  changes that. A player's score is the sum of their plays, and the leader is whoever has more.
- **Moves.** A move is accepted just when the rules above allow it, and one that's refused changes
  nothing. No card is lost or doubled. There are always three to draft from, and a draft replaces
  just the one that's taken. That the deal is shuffled is only tested.
- **Whose move it is.** A person's move is refused on the computer's turn, and the computer never
  moves for a person. A save or a link that's been edited by hand can have any legal moves.
- **The computer.** It always finds a legal move, in the way of the match's own opponent, and it
  can't see the deck.
- Echo plays the card with the most points after your best reply is taken off, and Drip after half
  of it is. Neither plays a card when another would score as much and leave you less.
- Undertow plays and drafts the card that it rates highest over four turns, and Echo drafts by its
  ratings over two. That those ratings are right, or weigh your replies at all, is only tested.
- **Replays.** A match's deal and moves always replay as the same match, and so does the text that
  it's saved as. Making a link of that text, and opening one, are only tested.
- **Second tries.** One has the original's deal, earlier moves, opponent and seats, and waits for a
  person's play on the turn that was chosen.

### The shelf and the record

- **The list.** It has each piece that was read from storage once, highest number first. A piece is
  read only if its deal and moves agree with the checksum that was stored with it.
- **New pieces.** A new piece replays as the match that ended, and its number is higher than any
  that the tab has read. The same ending isn't shelved twice, even if its piece has been removed.
  That it's shelved as soon as it ends is only tested.
- **Renaming and removing.** Renaming changes just that title, and can't bring a piece back. The
  rule for removing picks just that piece. That the page then leaves the other stored pieces alone
  is only tested.
- **The record.** A match's first ending adds your score and the computer's. Matches with a friend,
  second tries and links add nothing. The wins, losses, draws and best are those of the scores that
  are counted.
- **A match counts once.** An ending adds nothing if the tab has read a score for its match, and of
  several scores that name one match, one is counted. That a stored score still names its match when
  it's read back is only tested.
- Endings are told apart by an 80-bit checksum, and nothing proves that two can't share one.

### The music

- **Bars.** A bar strikes its turn's card once, hums each note that counts, and sounds each note of
  the chord that scored. It has no pitch that doesn't count. A hum fills its bar and at most a
  quarter of the next, and a strike is no longer than its note's turns. The piece has bars until its
  last note has faded, and no more.
- **Another key.** A piece is never moved by more than six half steps. Every tone of a moved bar is
  moved by just that distance, and is otherwise the same. So are the dial's notes, chord and
  clashes, which keep their turns and points. A moved bar has no pitch that isn't lit on its dial.

### What no screen can do

These also rest on Stet's experimental model of a page.

- **Give up a match unasked.** A tab can't save over the unfinished match that it holds, if a person
  has played in it, without a yes about that very match. It can only add moves. What the question
  says, and that it isn't asked needlessly, are only tested.
- **Save without looking.** A tab writes the match only after reading the stored text, and finding
  the one that it last noted. Nothing is stored by a press or a timer that hasn't been through the
  wait for a waking tab. That the wait comes late enough and lasts long enough, and that a tab shows
  the match that it has noted, are only tested.
- **Lose a piece unasked.** A tab can't save over the finished match that it holds, unless that has
  been shelved or someone has agreed to lose it. That doesn't mean that its piece is still there,
  as it may have been removed or damaged. "Remove" acts only after a yes about that piece.
- **Play with the sound off.** While a tab has its sound off, it starts no tone, except to record
  it. While it's on, and after a first press, each tone that a screen asks for reaches the
  synthesizer. This doesn't cover code that uses the browser's audio by itself.
- **Record the wrong bars.** A recording is made from each bar once, in order, and all in the key
  that it began with.
- **Save a key.** Changing the key uses no storage, and asks for the old key to be silenced. That
  links, the shelf and second tries stay as played is only tested.

## What's only tested

- The search rates each card as a plain one does, at depths of 1 to 4, in generated positions. Over
  a few fixed deals, Undertow beats Echo and Echo beats Drip.
- Whole matches score the same as a plain model that counts each pitch down. Through three matches
  and a playback, the page's dial is read back on every turn and compared with a model. So are the
  hints and the scores in those matches.
- In a whole match on the page against each opponent, every move of the computer's is that
  opponent's choice. What it says that it held back agrees with the model.
- A recording made in Chromium has all 24 notes at the right pitches and times, then the two bars in
  which they fade, and doesn't clip in either ear, with the sound on or off.
- site/test/live_sound.py listens to the built page's live output. It hears a card that's tried, two
  that are played, and the playback's first three. It also checks that bars don't pile up while the
  browser holds the sound back. Nobody has judged the sound by ear.
- That script and site/test/sound_switch.py turn the sound off by the button, by the key and from
  another tab, over cards, a piece and their echoes. The peak is under 0.001 from half a second on,
  there's no click, nothing comes back with the sound, and a new note has its full echo.
- In all thirteen keys, each bar of a playback has the dial of a model, and tones that are moved by
  that much. A recording at +2 has all 24 notes. site/test/moved_piece.py hears the built page begin
  a turn again in a new key, with the old key and its echo gone within half a second. It also
  presses "Lower" during a recording, which keeps its key.
- Moving a piece changes no score, strip, turn, link or stored value, and no other tab. Each way of
  opening a piece shows "As played". The buttons work by keys, and by touch at three phone sizes.
- In generated runs of two tabs, no person's move is lost except by giving up the match that was
  asked about.
- In generated runs of two tabs whose storage fills and empties, the save and both tables are those
  of a plain model. site/test/full_storage.py does the like in storage that's really full.
- site/test/sleeping_tab.py and waking_writes.py stop a tab's process before nine kinds of write,
  and see that it undoes nothing when it wakes.
- In generated runs of two tabs that end matches more than once, try again, keep links, rename,
  remove, reload and sleep, both have the shelf and the record of a plain model.
- Among 500 pieces, the oldest is opened, renamed and removed by keys, and by touch on a phone held
  either way. site/test/long_shelf.py checks that the built page opens that shelf within a second,
  and that a piece is kept once room is made in storage that's really full.
- The notes fade however a match or a piece is left.
- site/test/cut_short.py checks that at most a bar's tones are left half a second after dragging, or
  many quick presses. site/slow/gaps_after_dragging.py counts the gaps in the sound after a drag. It
  needs a quiet machine, so it's run by hand, as its first lines say.
- At six sideways sizes from 640 by 280 to 932 by 430, and through three whole matches, the table is
  on the screen and no hint covers a card's pitch or turns. site/test/card_sizes.py measures the
  pitches on 173 screens. No real phone has been tried.
- Saving, links, keys, touch, the playback's controls, who leads, and the page's words and shapes.

## What's checked as it runs

A saved match or a link is replayed by the rules each time that it's read, and is refused if any
move breaks them. So is a shelved piece, as it's drawn. Indexes, ranges and `require` lines that the
compiler can't prove are guarded, and nothing claims that those guards never fail.

## The code

It's in site/src, where a file's tests and styles have the same name as it does. The tests' plain
model of the rules is in model.tests, and has to stay apart from the code that it checks.

| Part | Files |
|-|-|
| Rules, with no vars or views | cards, echoes, chords, game, opponent, contest, notation, shelf, shelf_text, record |
| What to show and say | scene, hints, narration, words, geometry |
| Sound | music composes it, synth makes it, speaker plays it, and recording and wav save it |
| State | session, archive, preferences, waking, keys, sharing |
| Screens | app, welcome, board, recital, my_pieces, help, question |
| Their parts | dial, tank, rows, card_face, prompt, shapes, roll, turn_table, top_bar |

It uses Stet's look, icons, dialog, toasts, shortcuts, data_table and its pagination. The shelf is a
list and not a data_table, since it has one order and no columns. It leaves out tooltips, since
what a card would do is drawn on the dial, where a finger can get it too. It leaves out tabs and
menus, since all four choices of opponent fit on the first screen as radio buttons.
