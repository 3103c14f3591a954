import ./cards { Card, full_deck }
import ./contest { Contest }
import ./notation
import ./shelf { Entry }

// Reads a card by its name, such as "low C".
pub fn card(name: Str) -> Card {
  full_deck().first_where(it => it.name() == name) else panic("there's no such card")
}

// Reads a list such as "low C, high E".
pub fn cards_named(names: Str) -> List<Card> {
  if names.is_empty() { return [] }
  names.split(',').list().map(name => card(name.trim()))
}

// The save of a finished match in which each player always takes the first card.
pub fn plain_save(players: Str, seed: Int) -> Text { "{players}-{seed}-{"0a".repeat(22)}0z0z" }

pub fn plain_match(players: Str, seed: Int) -> Contest {
  notation.read(plain_save(players, seed)) else panic("it wasn't read")
}

// What a tab would store as these matches end, if it knew of no others.
pub fn entries_after(contests: [Contest]) -> List<Entry> {
  var entries = List<Entry>()
  for contest in contests {
    if shelf.entry_for_match(entries, contest) is some(entry) { entries.push(entry) }
  }

  entries
}
