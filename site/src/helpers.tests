import ./cards { Card, full_deck }

// Reads a card by its name, such as "low C".
pub fn card(name: Str) -> Card {
  full_deck().first_where(it => it.name() == name) else panic("there's no such card")
}

// Reads a list such as "low C, high E".
pub fn cards_named(names: Str) -> List<Card> {
  if names.is_empty() { return [] }
  names.split(',').list().map(name => card(name.trim()))
}
