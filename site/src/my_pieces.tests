import test_tabs { BrowserTab, css, open_blank_tab, open_tab, role, wait }

import ./helpers { plain_match }
import ./page_helpers {
  Listener, begin_against, end_with, finished, first_piece, heard, on_turn_13, on_turn_24,
  open_match, open_with_first_piece, questions, read_shelf, remove_piece, rename_piece, saved_text,
  tab_to, try_from, turns_to_try,
}
import ./shelf { Entry }
import ./shelf_text
import ./speaker { Speaker }

with test_tabs, Speaker = Listener {}

test "an empty shelf says how to fill it" {
  tab = open_tab("/")
  expect read_shelf(tab).is_empty() and tab.has_text(css(".empty"), "Play a match to its end")
  tab.click("Back")
  expect tab.is_visible("Begin")
}

test "a finished match that's already saved is shelved once, and outlasts playing again" {
  tab = open_with_first_piece()
  tab.reload()
  expect read_shelf(tab) == [first_piece] and read_shelf(open_tab("/")) == [first_piece]
  expect tab.count(css(".empty")) == 0
  tab.click("Back")
  tab.click("Play again")
  expect questions(tab).is_empty() and tab.is_visible("Turn 1 of 24")
  expect read_shelf(tab) == [first_piece]
}

test "a match that ends with two tabs open is shelved once, above the older piece" {
  _ = open_with_first_piece()
  tab = open_match(on_turn_24)
  other = open_tab("/")
  (card, score) = each(("middle B♭", 40), ("high F♯", 36))
  end_with(tab, card)
  expected: List<Text> = ["Piece 2: You {score}, Drip 36", first_piece]
  expect read_shelf(tab) == expected and read_shelf(other) == expected
}

test "a match that's given up isn't shelved" {
  tab = open_match(on_turn_13)
  begin_against(tab, "Echo")
  tab.click("Give it up")
  expect read_shelf(tab).is_empty()
}

test "a piece's picture has its 24 notes, each by its turn, height and length" {
  tab = open_with_first_piece()
  tab.click("My pieces")
  expect tab.count(css(".thumbnail rect")) == 24

  // The tenth note is high F sharp.
  expect ["x", "y", "width"].map(name => tab.attribute(css("rect:nth-of-type(10)"), name) else "")
    == ["27", "5", "6"]
}

test "the saved match waits behind the shelf, and hears no keys" {
  tab = open_with_first_piece()
  tab.click("My pieces")
  saved = each("echo-second-10-", on_turn_13)
  open_match(saved).close()
  for key in ["1", "1", "a"] { tab.press(key) }

  wait(1m)
  expect saved_text(tab) == saved
}

test "a second try is shelved with its label, unless it ends as a piece that's there" {
  tab = open_with_first_piece()
  tab.click("Turn by turn")
  try_from(tab, 23)
  expect questions(tab).is_empty() and tab.texts(css(".score")) == ["45", "33"]
  tab.reload()
  end_with(tab, "high E")
  expected: List<Text> = ["Piece 2: You 34, Echo 49, Second try", first_piece]
  expect read_shelf(tab) == expected

  tab.click("Back")
  tab.click("Turn by turn")
  try_from(tab, 23)
  end_with(tab, "middle B")
  expect saved_text(tab).starts_with("echo-first-{finished}-") and read_shelf(tab) == expected
}

test "an opened piece has its title and the whole playback, and leaves the saved match alone" {
  open_with_first_piece().close()
  saved = each("echo-second-10-", on_turn_13)
  tab = open_match(saved)
  for label in ["New match", "My pieces", "Piece 1", "Hear the piece"] { tab.click(label) }

  for key in ["1", "1", "a"] { tab.press(key) }

  wait(8s)
  expect heard(:strike) == [0, 24, 5, 21] and tab.texts(css(".score")) == ["35", "49"]
  expect tab.texts(css(".result h2")) == ["Piece 1", "Echo wins by 14"]
  expect ["Pause", "Position", "Turn by turn", "Copy a link", "Save as audio"].all(
    label => tab.is_visible(label)
  )

  before = Speaker.hush.calls.size
  tab.click("Back to my pieces")
  wait(1m)
  expect Speaker.hush.calls.size == before + 1 and heard(:strike).size == 4
  expect tab.is_focused(css(".open")) and saved_text(tab) == saved
}

test "a second try from the shelf asks before it replaces a match, and leaves the original" {
  _ = open_with_first_piece()
  tab = open_match(on_turn_13)
  for label in ["New match", "My pieces", "Piece 1", "Turn by turn"] { tab.click(label) }

  expect turns_to_try(tab) == ["1", "3", "5", "7", "9", "11", "13", "15", "17", "19", "21", "23"]
  try_from(tab, 9)
  expect questions(tab) == ["Give up your match against Echo, on turn 13?"]
  tab.click("Keep my match")
  expect saved_text(tab) == on_turn_13
  try_from(tab, 9)
  tab.click("Give it up")
  expect tab.is_visible("Second try") and tab.is_visible("Turn 9 of 24")
  expect tab.texts(css(".score")) == ["10", "10"] and tab.count(css("dialog")) == 0
  expect read_shelf(tab) == [first_piece]
}

test "a title is trimmed, is shown as it was typed, and is the numbered one when it's empty" {
  tab = open_with_first_piece()
  tab.click("My pieces")
  rename_piece(tab, "Piece 1", "  Rain on <stone>  ")
  tab.reload()
  expect read_shelf(tab) == ["Rain on <stone>: You 35, Echo 49"]
  tab.click("Rain on <stone>")
  expect tab.texts(css(".title")) == ["Rain on <stone>"]
  tab.click("Copy a link")
  expect (tab.copied() else "").ends_with("/#piece-echo-first-{finished}")
  tab.click("Back to my pieces")
  rename_piece(tab, "Rain on <stone>", "   ")
  expect read_shelf(tab) == [first_piece] and tab.is_focused("Rename Piece 1")
}

test "a title of 41 characters is refused, and so is one that can't be stored" {
  tab = open_with_first_piece()
  tab.click("My pieces")
  rename_piece(tab, "Piece 1", "m".repeat(41))
  expect tab.is_visible("That’s more than 40 characters.")
  tab.set_storage_full(true)
  tab.type("Title", "m".repeat(40))
  tab.click("Save")
  expect tab.is_visible("This browser couldn’t store the title.")
  tab.click("Cancel")
  expect read_shelf(tab) == [first_piece]
}

test "a piece is removed only by agreement, and stays removed though it's the saved match" {
  tab = open_with_first_piece()
  tab.click("My pieces")
  tab.click("Remove Piece 1")
  expect questions(tab) == ["Remove “Piece 1” from the shelf?"] and tab.is_focused("Keep it")
  tab.click("Keep it")
  expect read_shelf(tab) == [first_piece]
  remove_piece(tab, "Piece 1")
  tab.reload()
  expect read_shelf(tab).is_empty() and read_shelf(open_tab("/")).is_empty()
  for label in ["Back", "New match", "Back to my match"] { tab.click(label) }

  expect tab.is_visible("Echo wins by 14")
  tab.click("Play again")
  expect questions(tab).is_empty() and read_shelf(tab).is_empty()
}

test "a second try that ends as a removed piece did is a new piece, with a new number" {
  tab = open_with_first_piece()
  tab.click("My pieces")
  remove_piece(tab, "Piece 1")
  for label in ["Back", "Turn by turn"] { tab.click(label) }

  try_from(tab, 23)
  end_with(tab, "middle B")
  expect read_shelf(tab) == ["Piece 2: You 35, Echo 49, Second try"]
}

test "a link is shelved only when it's kept, as Amber's and Azure's, and offers no second try" {
  tab = open_with_first_piece()
  tab.click("My pieces")
  remove_piece(tab, "Piece 1")
  link = open_tab("/#piece-echo-first-{finished}")
  expect read_shelf(tab).is_empty()
  for _ in 0..2 {
    link.click("Keep this piece")
    expect link.is_visible("It’s in My pieces, as “Piece 2”.")
    expect read_shelf(tab) == ["Piece 2: Amber 35, Azure 49"]
  }

  for label in ["Piece 2", "Turn by turn"] { tab.click(label) }

  expect tab.count(css("tbody tr")) == 24 and turns_to_try(tab).is_empty()
}

test "keeping the link of one's own piece leaves that as it was" {
  tab = open_with_first_piece()
  tab.visit("/#piece-drip-second-{finished}")
  tab.click("Keep this piece")
  expect tab.is_visible("It’s in My pieces, as “Piece 1”.") and read_shelf(tab) == [first_piece]
}

test "a link that can't be stored says so" {
  tab = open_tab("/#piece-echo-first-{finished}")
  tab.set_storage_full(true)
  tab.click("Keep this piece")
  expect tab.has_text(css(".toast"), "couldn’t be kept") and read_shelf(tab).is_empty()
}

// A tab with no page yet, in a browser where Piece n was dealt by the seed n.
fn blank_tab_with_pieces(count: Int) -> BrowserTab {
  tab = open_blank_tab()
  var latest = List<Entry>()
  for seed in 1..=count {
    entry =
      shelf.entry_for_match(latest, plain_match("undertow-first", seed)) else panic("it's new")
    tab.store(:local, shelf_text.key_of(entry.receipt), shelf_text.value_of(entry.piece))
    latest = [entry]
  }

  tab
}

fn titles(tab: BrowserTab) -> List<Text> { tab.texts(css(".shelf h2")) }

// Opens, renames and removes the oldest of 500 pieces. `choose` presses a control.
fn mend_the_oldest(tab: BrowserTab, choose: fn(Str)) {
  for target in ["My pieces", "Page 25", "Piece 1", "Back to my pieces", "Rename Piece 1"] {
    choose(target)
    expect not tab.overflows_horizontally(css("html"))
    if target == "Piece 1" { expect tab.bounding_box(css(".title")).y >= 0.0 }
  }

  long = "W".repeat(40)
  tab.type("Title", long)
  for target in ["Save", long, "Back to my pieces", "Remove {long}", "Remove it"] {
    choose(target)
    expect not tab.overflows_horizontally(css("html, dialog"))
  }

  expect titles(tab) == List.filled_by(19, i => "Piece {20 - i}")
}

test "the oldest of 500 pieces can be opened, renamed and removed by keys" {
  set_time_limit(240s)
  tab = blank_tab_with_pieces(500)
  tab.resize(1280, 720)
  tab.visit("/")
  mend_the_oldest(tab, target => {
    tab_to(tab, target)
    tab.press("enter")
  })

  expect tab.is_focused(css(".shelf ul"))
}

test "the oldest of 500 pieces can be opened, renamed and removed by touch" {
  set_time_limit(240s)
  (width, height) = each((390, 844), (667, 375))
  tab = blank_tab_with_pieces(500)
  tab.add_touch_screen()
  tab.resize(width, height)
  tab.visit("/")
  mend_the_oldest(tab, target => tab.tap(target))
}

test "the pages have every piece once, but for one whose moves are damaged" {
  set_time_limit(240s)
  tab = blank_tab_with_pieces(500)
  key = tab.stored_keys(:local).first_where(it => it.starts_with("piece/500/"))
    else panic("it's stored")
  tab.store(:local, key, tab.stored(:local, key)?.replace("0z0z", "0z1z"))
  tab.visit("/")
  tab.click("My pieces")
  var listed = titles(tab)
  for _ in 1..25 {
    tab.click("Older pieces")
    listed.append(titles(tab))
  }

  expect not tab.is_visible("Older pieces")
    and listed == List.filled_by(499, i => "Piece {499 - i}")

  // Its number stays used.
  open_with_first_piece().close()
  tab.click("Page 1")
  expect titles(tab)[..2] == ["Piece 501", "Piece 499"]
}

test "removing the only piece of the last page shows the page before" {
  tab = blank_tab_with_pieces(21)
  tab.visit("/")
  for label in ["My pieces", "Next page"] { tab.click(label) }

  remove_piece(tab, "Piece 1")
  expect titles(tab).size == 20 and tab.count(role(:navigation)) == 0
}

test "the piece that was opened gets the focus back just once" {
  tab = blank_tab_with_pieces(21)
  tab.visit("/")
  for label in ["My pieces", "Page 2", "Piece 1", "Back to my pieces"] { tab.click(label) }

  expect tab.is_focused("Piece 1")
  for label in ["Page 1", "Page 2"] { tab.click(label) }

  expect tab.is_focused("Page 2")
}
