// A match counts once in the record, however often it's ended.
//
// That's seen to as an ending is stored, which gets no score if its match has one. But the browser
// has no lock, so two tabs that store at the same instant can each miss the other's score. So the
// scores are also weeded as they're read.
import ./contest { Setup }
import ./record { FinalScore }
import ./shelf { Entry, Receipt }

// Whether this match has a score already. An older score has no setup, but its piece does.
pub fn is_counted(entries: [Entry], setup: Setup) -> Bool {
  entries.any(
    entry => entry.receipt.score is some(score)
      and (score.setup == setup or entry.piece?.transcript.setup == setup)
  )
}

// The scores that make the record.
pub fn scores_in(entries: [Entry]) -> List<FinalScore> {
  claim every score in result {
    any entry in entries { entry.receipt.score == score }
  }

  claim every score in result {
    score.setup is none or result.count(it => it.setup == score.setup) == 1
  }

  one_for_each_match(one_for_each_ending(entries).filter_map(receipt => receipt.score))
}

// Two tabs may have stored the same ending. This goes by its fingerprint, so it also catches the
// older scores, which have no setup for `one_for_each_match` to go by.
fn one_for_each_ending(entries: [Entry]) -> List<Receipt> {
  claim every receipt in result {
    any entry in entries { entry.receipt == receipt }
  }

  claim every entry in entries {
    result.count(it => it.fingerprint == entry.receipt.fingerprint) == 1
  }

  var receipts = List<Receipt>(), seen = Set<Text>()
  for entry in entries {
    if not seen.has(entry.receipt.fingerprint) { receipts.push(entry.receipt) }
    seen.add(entry.receipt.fingerprint)
  }

  receipts
}

// Two tabs may have stored different endings of one match. Their fingerprints differ, so only their
// setup shows it.
fn one_for_each_match(scores: [FinalScore]) -> List<FinalScore> {
  claim every score in result { scores.has(score) }
  claim every score in scores {
    score.setup is none or result.count(it => it.setup == score.setup) == 1
  }

  claim result.filter(it => it.setup is none) == scores.filter(it => it.setup is none)

  var counted = List<FinalScore>(), seen = Set<Setup?>()
  for score in scores {
    if score.setup is none or not seen.has(score.setup) { counted.push(score) }
    seen.add(score.setup)
  }

  counted
}
