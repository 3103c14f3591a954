# Cards in the Cistern

A card game for two, in which every card is a note that keeps ringing in a stone tank. Finish a
shape on the dial with whatever still echoes, and you score a chord. At the end the whole match
plays back as a slow piece, which you can move to a key that suits your voice, save as a WAV file or
send as a link. The page synthesizes all of its sound. Every piece is kept on a shelf, from which
you can hear it again, or take its match up from any turn of yours.

Pick one of three computer opponents, or a friend at the same screen. Press a card to hear it and
see its shape, press it again to play it, and then draft one of the three face-up cards. The keys
are 1 to 4 for the hand, A, S and D for the draft, and ? for the rules.

    stet run --watch      # serves it at http://127.0.0.1:8080
    stet test             # needs Node 22.15 or later, and Chromium
    stet test --scripts   # also drives the built page, which needs Python 3.10 or later
    stet prove
    stet release          # writes the site to site/dist

It's written in Stet, whose pages are experimental. It has been tried only in Chromium.

## The rules

- There are 36 cards, one for each note of three octaves. They ring for 7 turns at the bottom, and
  one fewer for each half octave, down to 2.
- The turn that a note is played on is the first of its printed turns, and each player's turn is
  one. So a note of 2 turns counts for its own player, and then for the reply.
- A match has 24 turns. A turn is one play from a hand of four, and one draft, except that each
  player's last turn has no draft. Both hands are face up.
- A note scores the best chord that it makes with the notes that count: 1 for a fifth; 3 for a
  suspended, diminished or augmented triad; 4 for a major or minor one; 7 for a seventh or a minor
  seventh; and 10 for a six-nine. Each clash costs 2, and a score can go below zero.
- Chords and clashes ignore octaves. A clash is with each lit pitch next to yours on the dial.
- A pitch that's already ringing can be played again, and scores its best chord. "Scores once" means
  one chord for each card, on the turn that it's played.
- The higher score wins, and the first player gets no handicap. Going second is a little easier, so
  you go second in your first match, and the lead then alternates.
- Drip counts what it leaves you at half its worth, and always drafts the left card. Echo looks two
  turns ahead, and Undertow four. For a play, that includes the turn being played.
- The browser keeps one match, and every tab follows it. Only beginning a new match replaces it,
  though a browser that's killed may lose its last minute of moves.
- A new match asks first, if the kept one is unfinished and a person has played a card in it. That
  goes for a match that the browser couldn't save, too. The match waits for the answer, and keeping
  it changes nothing. If another tab changes the save, the question closes and nothing is replaced.
- A tab whose save has failed stops following the others. If one of them has a match to lose by the
  time that this tab begins a new one, it shows that match instead.
- A link holds a finished match, names its players Amber and Azure, and leaves the visitor's own
  match alone.
- Turning the sound off silences every tab within half a second, echo and all, and turning it on
  brings nothing back. Pausing, seeking and leaving a screen let the echo die by itself. The switch
  makes no difference to a saved recording.
- A phone that's held sideways shows the dial, every card, both scores and what to do without
  scrolling. That layout is for any window that's wider than it's high, up to 1000 by 480. The strip
  of notes and the key to the shapes are below.

### The shelf, the record and second tries

- Every match that ends goes on the shelf, "My pieces", and stays there until someone removes it. So
  does a finished match that was already saved. Pieces with the same deal and moves are one piece,
  which keeps its first entry.
- Titles run "Piece 1", "Piece 2" and so on, and no number is used twice. A title of your own has up
  to 40 characters, where an emoji or a letter with its accents is one. A longer one is refused.
- "Remove" asks first. A removed piece comes back, under a new number, only if someone keeps its
  link, or plays a second try to the very same end.
- The shelf has the newest first, twenty to a page. The saved match waits while it's open.
- "Keep this piece" shelves a link's piece, as Amber's and Azure's. Opening a link keeps nothing,
  and a link has no title or label in it.
- The record counts each finished match against a computer once, even if its piece was kept from a
  link first, or has been removed. Second tries, links and matches with a friend never count.
- A second try begins just before a play that a person made, in any piece but a link's. It's a new
  match, in which the earlier plays count as played. So replacing it asks first if it holds any play
  of a person's, even before a new card is played.
- Every tab shows the same shelf and record, and a change in one undoes no other piece's. If an open
  piece is removed, its tab returns to the shelf. A browser has no lock on its storage, so two
  pieces that two tabs add within a few milliseconds could share a number. Both are kept.
- No piece is dropped to make room. If a finished match can't be stored, the page says so, asks
  before a new match replaces it, and tries again then and whenever the shelf changes.
- A damaged piece is left out. Its number stays used, and its match stays in the record.
- At 390 by 844, "Turn by turn" shows ten turns or more.

### Hearing a piece in another key

- Wherever a piece plays back, "Lower" and "Higher" move all of it by a half step, up to six either
  way. Between them is "As played", or the distance. At the limit, that button is disabled.
- Every note that's heard, live or recorded, is moved by just the distance that's shown. So a press
  fades out what's ringing in the old key, echo and all.
- The dial, the chord's name and the caption follow. Each note keeps its turns, and the chord is the
  one that was scored, with its root moved. While a piece is moved, the caption and the dial's
  description for screen readers name a note by its pitch alone.
- If the piece is playing, a press begins the current turn again. Otherwise it's silent, and the
  position stays.
- "Save as audio" records the key that's shown when it's pressed.
- Every piece opens "As played". Moving it changes nothing that's saved, shelved or sent, and
  nothing in another tab. The scores, the strip of notes and "Turn by turn" stay as played.

## What's proved

Each of these holds for every call that returns, and says where its proof stops.

- **Notes.** A card has the number of turns that the rules give it, and counts on exactly that many.
  A lower note never has fewer than a higher one.
- **The dial.** Each place's list has every note of that pitch that counts, once, and no other. The
  chord that the dial is given for a turn is the one that was scored. In a piece that's been moved,
  the notes, the chord's root and the clashes are all just that many places on, and the turns and
  points are the same. That a screen asks for the right turn and key, and draws it, is only tested.
- **Chords.** The chord that scores has the new note in it, its other notes all count, and no such
  chord is worth more. The clashes are exactly the neighboring pitches that count, each once. That
  each shape is the chord that its name says, with the points listed above, is only tested.
- No shape clashes with itself, a shape of more notes is worth more, and a note that's played into
  silence scores 0. No note scores more than 10 or less than −4.
- **Scores.** A play records one result, for its own note, and no move changes an earlier one. A
  player's score is the sum of their results, each of which is its chord's points less 2 for each
  clash. The leader is whoever has more.
- **Moves.** A move is accepted just when the rules above allow it, and one that's refused changes
  nothing. No card is lost or doubled. There are always three to draft from, and a draft replaces
  just the one that's taken. That the deal is shuffled is only tested.
- **Replays.** A match is always just what its deal and its moves lead to, and replaying them gives
  the same match. So does reading back the text that it's saved or sent as. Storing that text, and
  putting it in a link, are only tested.
- **Giving up.** When a tab holds an unfinished match that a person has played in, no screen can
  save anything but that match and further moves, unless the question about that very match was
  answered yes. This rests on Stet's experimental model of a page. That a tab holds the newest save,
  what the question says, and that it isn't asked needlessly, are only tested.
- **The shelf.** Whatever entries are read, the list has each of their pieces once, highest number
  first. A match that has had an entry gets no other, even if its piece is gone. A new piece replays
  as the match that ended, and has a higher number than any entry. Renaming changes just that
  title, and can't bring a piece back. Removing empties just that piece's entries. A stored piece is
  read only if it agrees with the fingerprint in its key. Matches are told apart by that 80-bit
  fingerprint, and nothing proves that two can't share one. That an entry reads back as it was
  written, and that a match is shelved as soon as it ends, are only tested.
- **Keeping pieces.** No screen can replace the finished match that its tab holds, unless that has
  an entry or someone has agreed to lose it. A piece is removed only after a yes about it. Each
  change reads the shelf afresh, writes only an entry's own key, and deletes none. These rest on
  Stet's experimental model of a page. That a removal stores the entries that the rule gives is only
  tested.
- **The record.** A match's entry has the host's score and the opponent's, unless it was with a
  friend, a second try or a link. Each match's entry is counted once, and the wins, losses, draws
  and best are those of the scores that are counted. That the first screen shows them is only
  tested.
- **Second tries.** One is the game that the original's deal and earlier moves lead to, with the
  same opponent and seats, waiting for a person's play on the turn that was chosen. Which turns
  offer one, and its label, are only tested.
- **Whose move it is.** A person's move is refused on the computer's turn, and the computer never
  moves for a person. A save or a link that's been edited by hand can have any legal moves.
- **The computer.** Each of its moves is allowed, and is the choice of the match's own opponent.
  It's chosen from a record that doesn't have the deck in it, by a search that ends. That the first
  screen starts a match with the opponent you picked is only tested.
- Echo plays the card with the most points after your best reply is taken off, and Drip after half
  of it is. Neither plays a card when another would score as much and leave you less.
- Undertow plays and drafts the card that its search rates highest at a depth of four, and Echo
  drafts by a depth of two. That the search's ratings are right is only tested, so it's only tested
  that Undertow weighs your replies at all.
- **Music.** A bar strikes its turn's card once, has a hum for each note that counts and a glint for
  each note of the chord that scored, and has no pitch that doesn't count. A hum fills its bar and
  at most a quarter of the next, and a strike is no longer than its note's turns. The piece has bars
  until its last note has faded, and no more. That the playback goes through them is only tested.
- **Another key.** The distance is never more than six. A moved bar has the same tones, each moved
  by just that distance and otherwise unchanged, and has no pitch that isn't lit on the moved dial.
  Every bar of a recording is moved by the one distance that it began with. The function that
  changes the key uses no storage, and asks for silence once. These last two sentences rest on
  Stet's experimental model of a page. That the playback and "Save as audio" are given the distance
  that's shown, and that links, the shelf and second tries stay as played, are only tested.
- **Sound.** No screen can send a tone to the synthesizer while the sound is off, except to record
  it. While it's on, and once a press has woken the instrument, each tone that's sent gets there. A
  recording renders each bar once, in order. These rest on Stet's experimental model of a page, and
  don't cover code that uses the browser's audio by itself. That the screens send the right tones,
  what the synthesizer makes of them, where a bar is put in the recording, and that the switch
  silences what's already ringing, are only tested.

## What's only tested

- The search rates each card as a plain one does, at depths of 1 to 4, in generated positions. Over
  a few fixed deals, Undertow beats Echo and Echo beats Drip.
- Whole matches score the same as a plain model that counts each pitch down. Through three matches
  and a playback, the page's dial is read back on every turn and compared with a model. So are the
  hints and the scores in those matches.
- In a whole match on the page against each opponent, every move of the computer's is that
  opponent's choice. What it says that it held back agrees with the model.
- A recording made in Chromium has all 24 notes at the right pitches and times, then the two bars in
  which they fade, and doesn't clip in either ear, with the sound on or off.
- site/test/live_sound.py listens to the built page's live output. It hears a card that's tried, two
  that are played, and the playback's first three. It also checks that bars don't pile up while the
  browser holds the sound back. Nobody has judged the sound by ear.
- That script and site/test/sound_switch.py turn the sound off by the button, by the key and from
  another tab, over cards, a piece and their echoes. The peak is under 0.001 from half a second on,
  there's no click, nothing comes back with the sound, and a new note has its full echo.
- In all thirteen keys, each bar of a playback has the dial of a model, and tones that are moved by
  that much. A recording at +2 has all 24 notes. site/test/moved_piece.py hears the built page begin
  a turn again in a new key, with the old key and its echo gone within half a second. It also
  presses "Lower" during a recording, which keeps its key.
- Moving a piece changes no score, strip, turn, link or stored value, and no other tab. Each way of
  opening a piece shows "As played". The buttons work by keys, and by touch at three phone sizes.
- In generated runs of two tabs, no person's move is lost except by giving up the match that was
  asked about.
- In generated runs of two tabs that end matches, try again, keep links, rename, remove, reload and
  sleep, both have the shelf and the record of a plain model. Full storage has tests of its own.
- Among 500 pieces, the oldest is opened, renamed and removed by keys, and by touch on a phone held
  either way. site/test/long_shelf.py checks that the built page opens that shelf within a second,
  and that a piece is kept once room is made in storage that's really full.
- The notes fade however a match or a piece is left.
- At five sideways sizes from 640 by 360 to 932 by 430, and through two whole matches, the table is
  on the screen and no hint covers a card's pitch or turns. No real phone has been tried.
- Saving, links, keys, touch, the playback's controls, who leads, and the page's words and shapes.

## What's checked as it runs

A saved match or a link is replayed by the rules each time that it's read, and is refused if any
move breaks them. So is a shelved piece, as it's drawn. Indexes, ranges and `require` lines that the
compiler can't prove are guarded, and nothing claims that those guards never fail.

## The code

It's in site/src, where a file's tests and styles have the same name as it does. The tests' plain
model of the rules is in model.tests, and has to stay apart from the code that it checks.

| Part | Files |
|-|-|
| Rules, with no vars or views | cards, echoes, chords, game, opponent, contest, notation, shelf, shelf_text, record |
| What to show and say | scene, hints, narration, words, geometry |
| Sound | music composes it, synth makes it, speaker plays it, and recording and wav save it |
| State | session, archive, preferences, keys, sharing |
| Screens | app, welcome, board, recital, my_pieces, help, question |
| Their parts | dial, tank, rows, card_face, prompt, shapes, roll, turn_table, top_bar |

It uses Stet's look, icons, dialog, toasts, shortcuts, data_table and its pagination. The shelf is a
list and not a data_table, since it has one order and no columns. It leaves out tooltips, since
what a card would do is drawn on the dial, where a finger can get it too. It leaves out tabs and
menus, since all four choices of opponent fit on the first screen as radio buttons.
