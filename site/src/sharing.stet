// A finished match can be sent as a link, which has the whole of it after the "#".
import browser
import icons { Icon }
import router
import widgets/toasts

import ./contest { Contest, Setup }
import ./notation { Transcript }

const prefix = "piece-"

// Opening a link leaves the visitor's own match as it is.
pub live is_link = router.fragment().starts_with(prefix)
pub live linked_piece = read_piece(router.fragment())

// Whoever opens a link didn't play the match, so neither seat is shown as theirs.
fn read_piece(fragment: Str) -> Contest? {
  sent = try notation.read(try fragment.strip_prefix(prefix))
  if sent.game.phase() != :over or sent.setup.is_second_try() { return none }
  Contest.replay(Setup { ..sent.setup, opponent: none }, sent.moves)
}

// A link doesn't say that its match was a second try.
fn write_piece(contest: Contest) -> Text {
  sent = Transcript { setup: Setup { ..contest.setup, try_id: none }, moves: contest.moves }
  "{prefix}{sent.text()}"
}

pub fn close_link() { router.push("#") }

pub view LinkButton(contest: Contest) {
  <button on.click={copy_link(contest)}><Icon name={icons.link}/>"Copy a link"</button>
}

action copy_link(contest: Contest) {
  skip if running

  link = "{window.location.origin}{window.location.pathname}#{write_piece(contest)}"
  if await Clipboard.write(link) {
    toasts.show("Copied. Anyone with the link can hear this piece.", kind: :success)
  } else {
    toasts.show("This browser wouldn’t copy the link, which is {link}", kind: :error, duration: 0s)
  }
}
