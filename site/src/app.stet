// Chooses the screen: a piece from a link, the shelf, the match at the table, or the first screen.
import icons { Icon }
import widgets/dialog
import widgets/toasts

import ./archive
import ./board { Board }
import ./contest { Contest }
import ./help { Help }
import ./keeping
import ./keys
import ./my_pieces { KeepButton, MyPieces, ShelfButton }
import ./pacing  // Nothing calls it, but its task makes the computer move.
import ./preferences
import ./question
import ./recital { Recital }
import ./recording
import ./save_slot
import ./screen
import ./session
import ./sharing
import ./shelf { Piece, Receipt }
import ./speaker { Speaker, WebAudio }
import ./synth
import ./top_bar { TopBar }
import ./waking
import ./welcome { Welcome }

with Speaker = WebAudio {}

// No screen can go around the switch that turns the sound off.
claim never uses Speaker.play except [speaker.sound]
claim never uses synth.schedule except [speaker.sound, recording.render]

// A match that's at stake is only ever added to, unless someone has agreed to give up that very
// one.
claim before save_slot.write(next) {
  if session.contest is some(was) and was.is_at_stake() {
    (next.setup == was.setup and next.moves.starts_with(was.moves))
      or question.agrees_to_give_up(was) returned true
  }
}

// A finished match is replaced only once it's been shelved, or someone has agreed to lose it.
claim before save_slot.write(next) {
  if session.contest is some(was) and was.game.phase() == :over {
    next == was
      or archive.keep_match(was) returned true
      or question.agrees_to_give_up(was) returned true
  }
}

// A piece is removed only after a yes about that very piece.
claim before archive.remove(piece) { question.agrees_to_remove(piece) returned true }

claim never uses archive.store except [
  archive.keep_match,
  archive.keep_link,
  archive.rename,
  archive.remove,
]

// No timer or press stores anything until its tab has caught up with the others.
claim before Storage.set(_, _, _) { waking.catch_up returned _ }

claim never uses Storage.set except [
  save_slot.write,
  archive.store,
  preferences.toggle_hints,
  preferences.toggle_mute,
]

view Page() {
  <main
    on.pointerdown={Speaker.wake()}
    on.pointerup={Speaker.wake()}
    on.keydown={
      Speaker.wake()
      keys.press(event)
    }
  >
    if sharing.is_link {
      <LinkedPiece/>
    } else if screen.is_at_shelf {
      <Shelf/>
    } else if screen.is_at_table and session.contest is some(contest) {
      <OwnMatch contest={contest}/>
    } else {
      <Welcome/>
    }
    <Help/>
    <dialog.ConfirmDialog/>
    <toasts.ToastList/>
  </main>
}

view OwnMatch(contest: Contest) {
  <Room key={contest.setup} contest={contest} on.leave={screen.leave_table()}>
    if keeping.safety.lacks_piece {
      <p class="alert warning unkept" role="alert" on.mount={Window.scroll("html", 0, 0)}>
        "This piece couldn’t be kept, since the browser’s storage is full or turned off. To hold on "
        "to it, copy its link."
      </p>
    }
    if contest.game.phase() == :over {
      <Recital
        key={contest}
        contest={contest}
        starts_playing={session.has_just_ended}
        is_link={false}
      >
        <button on.click={session.start(contest.setup.opponent)}>
          <Icon name={icons.repeat}/>"Play again"
        </button>
        <ShelfButton/>
      </Recital>
    } else {
      <Board contest={contest}/>
    }
  </Room>
}

view Shelf() {
  var last_opened: Receipt? = none
  var is_open = false

  // If another tab removes the open piece, this falls back to the list.
  if @is_open and archive.pieces.first_where(it => it.receipt == @last_opened) is some(piece) {
    <ShelvedPiece piece={piece} on.back={@is_open = false}/>
  } else {
    <MyPieces last_opened={@last_opened} on.open={(@last_opened, @is_open) = (value, true)}/>
  }
}

view ShelvedPiece(piece: Piece, on.back) {
  contest = piece.transcript.replay() else panic("the shelf offers only a piece that replays")

  <Room contest={contest} on.leave={screen.leave_table()}>
    <Recital contest={contest} title={piece.title()} starts_playing={false} is_link={piece.is_link}>
      <button on.click={on.back()}><Icon name={icons.arrow_left}/>"Back to my pieces"</button>
    </Recital>
  </Room>
}

view LinkedPiece() {
  fn leave() {
    screen.leave_table()
    sharing.close_link()
  }

  if sharing.linked_piece is some(contest) {
    <Room key={contest} contest={contest} on.leave={leave()}>
      <Recital contest={contest} starts_playing={false} is_link={true}>
        <button on.click={leave()}>"Make your own"</button>
        <KeepButton linked={contest}/>
      </Recital>
    </Room>
  } else {
    <section class="broken-link">
      <h1>"This link has no piece in it"</h1>
      <p>"Part of it may have been cut off. Ask for it again, or play a match yourself."</p>
      <button class="primary" on.click={leave()}>"Make your own"</button>
    </section>
  }
}

view Room(contest: Contest, on.leave, children: view()) {
  // This isn't left to the buttons, since a link, Back or another tab can take the room away too.
  task tidy_up_on_leaving {
    _exit = on_exit(() => session.tidy_up())
    await sleep(forever)
  }

  <div
    class="room"
    class.host-second={contest.setup.host == :second}
    on.mount={Window.scroll("html", 0, 0)}
  >
    <TopBar contest={contest} on.leave={on.leave()}/>
    children()
  </div>
}
