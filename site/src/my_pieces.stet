// The shelf's screen.
import icons { Icon }
import extra/data_table/pagination { Pagination }
import widgets/dialog
import widgets/toasts

import ./archive
import ./contest { Contest }
import ./notation { Transcript }
import ./question
import ./roll { Thumbnail }
import ./screen
import ./shelf { Piece, Receipt, longest_title }
import ./waking
import ./words { with_minus }

// Drawing a piece means replaying it, so a long shelf has pages.
const page_size = 20

pub view ShelfButton() {
  <button type="button" on.click={screen.open_shelf()}>
    <Icon name={icons.library}/>"My pieces"
  </button>
}

pub view KeepButton(linked: Contest) {
  action keep() {
    skip if running

    await waking.catch_up()
    if archive.keep_link(linked)
        and shelf.find_piece(archive.entries, Transcript.of(linked)) is some(piece) {
      toasts.show("It’s in My pieces, as “{piece.title()}”.", kind: :success)
    } else {
      toasts.show(
        "This piece couldn’t be kept, since the browser’s storage is full or turned off.",
        kind: :error,
      )
    }
  }

  <button on.click={keep()}><Icon name={icons.library}/>"Keep this piece"</button>
}

// Someone who comes back from a piece finds it on the page, with the focus.
pub view MyPieces(last_opened: Receipt?, on.open: Receipt) {
  var last_position = archive.pieces.find_where(piece => piece.receipt == last_opened)
  var to_focus = last_opened
  var wanted_page = (@last_position else 0) / page_size + 1
  live page_count = max(archive.pieces.size.ceil_div(page_size), 1)
  live page = min(@wanted_page, @page_count)
  live start = (@page - 1) * page_size
  live shown = archive.pieces[@start..min(@start + page_size, archive.pieces.size)]

  fn show_page(number: Int) {
    @wanted_page = number
    @to_focus = none
  }

  fn show_older() {
    show_page(@page + 1)
    Window.focus("pieces")
    Window.scroll("html", 0, 0)
  }

  <div class="shelf" on.mount={if @last_position is none { Window.scroll("html", 0, 0) }}>
    <header>
      <button class="ghost" autofocus={@last_position is none} on.click={screen.close_shelf()}>
        <Icon name={icons.arrow_left}/>"Back"
      </button>
      <h1>"My pieces"</h1>
    </header>
    if @page_count > 1 {
      <Pagination label="Pages" page={@page} page_count={@page_count} on.change={show_page(value)}/>
    }
    if archive.pieces.is_empty() {
      <p class="empty">
        "The shelf is empty. Play a match to its end, and its piece will be here. You can also open "
        "someone’s link, and press “Keep this piece”."
      </p>
    }
    <ul id="pieces" tabindex="-1">
      for piece in @shown {
        contest = piece.transcript.replay() else continue
        <Row
          piece={piece}
          contest={contest}
          has_focus={piece.receipt == @to_focus}
          on.open={on.open(piece.receipt)}
        />
      }
    </ul>
    if @page < @page_count { <button on.click={show_older()}>"Older pieces"</button> }
  </div>
}

view Row(piece: Piece, contest: Contest, has_focus: Bool, on.open) {
  var is_renaming = false
  var is_removing = false

  // As a task, this takes its question with it if another tab removes the piece first.
  task ask_and_remove {
    run while @is_removing

    asked_about = copy piece
    if await question.agrees_to_remove(asked_about) {
      await waking.catch_up()
      if not archive.remove(asked_about) {
        toasts.show("This browser couldn’t remove the piece.", kind: :error)
      }
    }

    @is_removing = false
  }

  <li class.host-second={contest.setup.host == :second}>
    <Thumbnail played={contest.game.played}/>
    <div class="about">
      <h2>
        <button class="plain open" autofocus={has_focus} on.click={on.open()}>
          {piece.title()}
        </button>
      </h2>
      <p>
        for seat in [contest.setup.host, contest.setup.host.other()] {
          <span class="player seat-{seat.name}">
            "{contest.setup.name(seat)} "<b>{with_minus(contest.game.score(seat))}</b>
          </span>
        }
        if contest.setup.is_second_try() { <span class="badge primary">"Second try"</span> }
      </p>
    </div>
    <div class="actions">
      <button class="ghost" aria-label="Rename {piece.title()}" on.click={@is_renaming = true}>
        <Icon name={icons.pencil}/>"Rename"
      </button>
      <button class="ghost" aria-label="Remove {piece.title()}" on.click={@is_removing = true}>
        <Icon name={icons.trash_2}/>"Remove"
      </button>
    </div>
    if @is_renaming {
      <Renaming piece={piece} on.close={@is_renaming = false}/>
    }
  </li>
}

view Renaming(piece: Piece, on.close) {
  var typed: Text = piece.own_title
  var has_failed = false
  live title = shelf.read_title(@typed)

  action save() {
    skip if running

    await waking.catch_up()
    @has_failed = not archive.rename(piece.receipt, @title else return)
    if not @has_failed { await on.close() }
  }

  <dialog.Dialog class="renaming" aria-label="Rename the piece" on.close={on.close()}>
    <form on.submit={save()}>
      <label>
        "Title"
        <input
          autofocus
          autocomplete="off"
          placeholder={piece.numbered_title()}
          aria-invalid={@title is none}
          value={edit @typed}
        />
      </label>
      if @title is none {
        <p class="danger" role="alert">"That’s more than {longest_title} characters."</p>
      } else if @has_failed {
        <p class="danger" role="alert">"This browser couldn’t store the title."</p>
      } else {
        <p class="muted">
          "Up to {longest_title} characters, or none for “{piece.numbered_title()}”."
        </p>
      }
      <footer>
        <button type="button" on.click={on.close()}>"Cancel"</button>
        <button class="primary">"Save"</button>
      </footer>
    </form>
  </dialog.Dialog>
}
