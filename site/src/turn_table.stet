// A finished match, turn by turn.
import fields { Fields }
import icons { Icon }
import extra/data_table
import widgets/dialog

import ./contest { Contest }
import ./game { seat_on, total }
import ./narration
import ./session
import ./words { signed, with_minus }

data TurnRow { turn: Int, player: Text, note: Text, made: Text, points: Int, total: Int }
TurnRow is Fields

fn rows_of(contest: Contest) -> List<TurnRow> {
  outcomes = contest.game.outcomes
  List.filled_by(outcomes.size, turn => TurnRow {
    turn: turn + 1,
    player: contest.setup.name(seat_on(turn)),
    note: contest.game.played[turn].name(),
    made: narration.describe(outcomes[turn]),
    points: outcomes[turn].points(),
    total: total(outcomes[..turn + 1], seat_on(turn)),
  })
}

// Whoever has a link didn't play its match, and so is offered no second try.
pub view TurnsButton(contest: Contest, is_link: Bool) {
  var is_open = false

  <button on.click={@is_open = true}><Icon name={icons.list}/>"Turn by turn"</button>
  if @is_open {
    <dialog.Dialog class="turns" aria-label="The turns" on.close={@is_open = false}>
      <header>
        <h2>"Turn by turn"</h2>
        <button on.click={@is_open = false}>"Close"</button>
      </header>
      <TurnTable contest={contest} is_link={is_link}/>
    </dialog.Dialog>
  }
}

view TurnTable(contest: Contest, is_link: Bool) {
  live columns = [
    data_table.column("turn", "Turn", numeric: true),
    data_table.column("player", "Player"),
    data_table.column("note", "Note", sortable: false),
    data_table.column("made", "Made", cell_class: "wrap"),
    data_table.column("points", "Points", numeric: true),
    data_table.column("total", "Total", numeric: true),
    data_table.Column { ..data_table.actions_column("Second try", width: 170), hidden: is_link },
  ]

  // One page holds all the turns.
  live table = data_table.table(rows_of(contest), row => "{row.turn}", @columns)

  <data_table.Table table={@table} label="Turns">
    view cell(row, field) {
      match field {
        "points" => "{signed(row.points)}"
        "total" => "{with_minus(row.total)}"
        "actions" => <TryButton contest={contest} turn={row.turn - 1}/>
        else => "{@table.cell_text(row, field)}"
      }
    }
  </data_table.Table>
}

view TryButton(contest: Contest, turn: Size) {
  if contest.setup.is_person(seat_on(turn)) {
    <button
      class="small try"
      aria-description="Turn {turn + 1}"
      on.click={session.try_again(contest, turn)}
    >
      "Try again from here"
    </button>
  }
}
