// The shelf's screen.
import icons { Icon }
import extra/data_table/pagination { Pagination }

import ./archive
import ./contest { Contest }
import ./roll { Thumbnail }
import ./session
import ./shelf { Piece, Receipt }
import ./words { with_minus }

// Drawing a piece means replaying it, so a long shelf has pages.
const page_size = 20

pub view ShelfButton() {
  <button type="button" on.click={session.open_shelf()}>
    <Icon name={icons.library}/>"My pieces"
  </button>
}

// Someone who comes back from a piece finds it on the page, with the focus.
pub view MyPieces(last_opened: Receipt?, on.open: Receipt) {
  live last_position = archive.pieces.find_where(piece => piece.receipt == last_opened)
  var wanted_page = (@last_position else 0) / page_size + 1
  live page_count = max(archive.pieces.size.ceil_div(page_size), 1)
  live page = min(@wanted_page, @page_count)
  live start = (@page - 1) * page_size
  live shown = archive.pieces[@start..min(@start + page_size, archive.pieces.size)]

  <div class="shelf" on.mount={if @last_position is none { Window.scroll("html", 0, 0) }}>
    <header>
      <button class="ghost" autofocus={@last_position is none} on.click={session.close_shelf()}>
        <Icon name={icons.arrow_left}/>"Back"
      </button>
      <h1>"My pieces"</h1>
    </header>
    if @page_count > 1 {
      <Pagination page={@page} page_count={@page_count} on.change={@wanted_page = value}/>
    }
    if archive.pieces.is_empty() {
      <p class="empty">
        "The shelf is empty. Play a match to its end, and its piece will be here. You can also open "
        "someone’s link, and press “Keep this piece”."
      </p>
    }
    <ul tabindex="-1">
      for piece in @shown {
        contest = piece.transcript.replay() else continue
        <Row
          piece={piece}
          contest={contest}
          has_focus={piece.receipt == last_opened}
          on.open={on.open(piece.receipt)}
        />
      }
    </ul>
  </div>
}

view Row(piece: Piece, contest: Contest, has_focus: Bool, on.open) {
  <li class.host-second={contest.setup.host == :second}>
    <Thumbnail played={contest.game.played}/>
    <div class="about">
      <h2>
        <button class="plain open" autofocus={has_focus} on.click={on.open()}>
          {piece.title()}
        </button>
      </h2>
      <p>
        for seat in [contest.setup.host, contest.setup.host.other()] {
          <span class="player seat-{seat.name}">
            "{contest.setup.name(seat)} "<b>{with_minus(contest.game.score(seat))}</b>
          </span>
        }
        if contest.setup.is_second_try() { <span class="badge primary">"Second try"</span> }
      </p>
    </div>
  </li>
}
