import test_tabs { BrowserTab, css }

import ./page_helpers { between_friends, open_match }

with test_tabs

fn style_of_note(tab: BrowserTab, number: Int) -> Text {
  tab.attribute(css(".note:nth-child({number})"), "style") else panic("it has no style")
}

// Low F, middle A, low C and middle E have been played. The strip has 30 columns and 36 pitches.
test "the strip places each note by its turn and height, with its points below" {
  tab = open_match(between_friends + "0c3b0a1a")
  expect tab.texts(css(".earned")) == ["0", "0", "+4", "+2"]
  expect style_of_note(tab, 1) == "left: 0%; width: 23.33%; bottom: 14%;"
  expect style_of_note(tab, 4) == "left: 10%; width: 16.66%; bottom: 45%;"
}

test "the strip lights just the notes that count" {
  tab = open_match(between_friends + "0c3b0a1a0a")
  expect tab.count(css(".note")) == 5 and tab.count(css(".note.counting")) == 4
}

test "the strip stays on a turn until its draft is over" {
  tab = open_match(between_friends + "0c3b0a1")
  expect tab.attribute(css(".now"), "style") == "left: 10%; width: 3.33%;"
}

test "an empty strip says what it's for" {
  expect open_match(between_friends)
    .is_visible("The piece that you make together will be written here.")
}
