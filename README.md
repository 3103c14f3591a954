# Cards in the Cistern

A card game for two, in which every card is a note that keeps ringing in a stone tank. Finish a
shape on the dial with whatever still echoes, and you score a chord. At the end the whole match
plays back as a slow piece, which you can save as a WAV file or send as a link. The page
synthesizes all of its sound.

Pick one of three computer opponents, or a friend at the same screen. Press a card to hear it and
see its shape, press it again to play it, and then draft one of the three face-up cards. The keys
are 1 to 4 for the hand, A, S and D for the draft, and ? for the rules.

    stet run --watch    # serves it at http://127.0.0.1:8080
    stet test           # needs Node 22.15 or later, and Chromium
    stet prove
    stet release        # writes the site to site/dist

It's written in Stet, whose pages are experimental. It has been tried only in Chromium.

## Where the brief was open

- **A pitch that's already ringing can be played again, and scores the best chord that it's in.**
  "Scores once" is read as one chord for each card, on the turn that it's played.
- **The turn that a note is played on is the first of its printed turns,** and each player's turn
  is one. So a note of 2 turns counts for its own player, and then for the reply.
- **Both hands are face up.** The opponent weighs your real replies, and you can weigh its.
- **Chords and clashes ignore octaves.** A clash is with each lit pitch next to yours on the dial.
  Two notes a fifth apart count as the smallest chord.

## The rules

- There are 36 cards, one for each note of three octaves. They ring for 7 turns at the bottom, and
  one fewer for each half octave, down to 2.
- A match has 24 turns. A turn is one play from a hand of four, and one draft, except that each
  player's last turn has no draft.
- A note scores the best chord that it makes with the notes that count: 1 for a fifth; 3 for a
  suspended, diminished or augmented triad; 4 for a major or minor one; 7 for a seventh or a minor
  seventh; and 10 for a six-nine. Each clash costs 2, and a score can go below zero.
- The higher score wins. Going second is a little easier, so you go second in your first match, and
  the lead then alternates.
- The browser keeps one match, which is the one that was last moved in, in any tab. A link holds a
  finished match, names its players Amber and Azure, and leaves the visitor's own match alone.

## What's proved

- A note counts on exactly its printed number of turns, and a lower note never has fewer than a
  higher one.
- The dial's list of notes for a turn has every note that counts then, and no other. Drawing that
  list is only tested.
- The chord that scores has the new note in it, its other notes all count, and no such chord is
  worth more. The clashes are exactly the neighboring pitches that count. That each shape is the
  chord that its name says is only tested.
- A play records one result, for its own note, and no move changes an earlier one. A player's score
  is the sum of their results, each of which is its chord's points less 2 for each clash.
- No shape clashes with itself, and a note that's played into silence scores 0.
- No card is lost or doubled, there are always three to draft from, and a move that's refused
  changes nothing. Nobody can move for the computer, and it never moves for a person.
- Whatever move the computer picks is allowed. Echo plays the card with the most points after your
  best reply is taken off. Neither Echo nor Drip plays a card when another would score as much and
  leave you less. Their choices are made from a record that doesn't have the deck in it.

## What's only tested

- Undertow's search, which looks four turns ahead, and how each opponent drafts. Over a few fixed
  deals, Undertow beats Echo and Echo beats Drip.
- Whole matches score the same as a plain model that counts each pitch down.
- Each bar of music has just the pitches that count. A recording made in Chromium has its first six
  notes at the right pitches and times, and doesn't clip. Nobody has judged the sound by ear.
- Saving, links, hints, keys, touch, playback, and the figures and shapes that the page shows.

## The code

It's all in site/src, where a file's tests and styles have the same name as it does.

| Part | Files |
|-|-|
| Rules, with no vars or views | cards, echoes, chords, game, opponent, contest, notation |
| What to show and say | scene, hints, narration, words, geometry |
| Sound | music composes it, synth makes it, speaker plays it, and recording and wav save it |
| State | session, preferences, keys, sharing |
| Screens | app, welcome, board, recital, help |
| Their parts | dial, tank, rows, card_face, prompt, shapes, roll, turn_table, top_bar |

It uses Stet's look, icons, dialog, toasts, shortcuts and data_table. It leaves out tooltips, since
what a card would do is drawn on the dial, where a finger can get it too. It leaves out tabs and
menus, since all four choices of opponent fit on the first screen as radio buttons.
