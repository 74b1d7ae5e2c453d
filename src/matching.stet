// Finds the messages that match a clause, from the postings of its words in one segment.
import ./manifest { Contents }
import ./positions { Positions, WordPositions }
import ./postings { Posting, Slot }
import ./query { Clause }

// Whether the postings of each word give this slot the positions that the word has in this text.
spec fn all_record(lists: [List<Posting>], slot: Slot, words: [Text], text: [Text]) -> Bool {
  lists.size == words.size and every at in 0..lists.size {
    postings.records(postings.as_stored(lists[at]), slot, words[at], text)
  }
}

// Returns how many times the clause matches in each live message where it does. `lists` has the
// postings of each of the clause's words.
pub fn count_in_postings(
  contents: Contents,
  clause: Clause,
  words: [Text],
  lists: [List<Posting>],
) -> Map<Slot, Size> {
  proved require lists.size == words.size and every list in lists { postings.are_in_order(list) }
  proved require every word: Text { words.has(word) == clause.needs(word) }
  claim if succeeds {
    every slot, _ in result { contents.is_live(slot) }
  }

  claim every slot: Slot {
    every text: List<Text> {
      if succeeds and all_record(lists, slot, words, text) {
        result.has(slot) == (contents.is_live(slot) and clause.matches(text))
      }
    }
  }

  rarest = lists.min_by(list => list.size) else panic("a clause has a word")
  var counts = Map<Slot, Size>()
  for at, posting in rarest {
    invariant every slot: Slot {
      every text: List<Text> {
        if all_record(lists, slot, words, text) {
          counts.has(slot)
            == (contents.is_live(slot)
              and clause.matches(text)
              and any done in 0..at { rarest[done].slot == slot })
        }
      }
    }

    if not contents.is_live(posting.slot) { continue }
    count = count_in_message(posting.slot, clause, words, lists)
    if count > 0 { counts[posting.slot] = count }
  }

  prove every slot: Slot {
    every text: List<Text> {
      if all_record(lists, slot, words, text) and clause.matches(text) {
        any posting in rarest { posting.slot == slot }
      }
    }
  } by {
    match_is_in_every_list(slot, clause, words, lists, text)
  }

  counts
}

proof fn match_is_in_every_list(
  slot: Slot,
  clause: Clause,
  words: [Text],
  lists: [List<Posting>],
  text: List<Text>,
) {
  require every word: Text { words.has(word) == clause.needs(word) }
  require text.size <= 1 << 48
  require all_record(lists, slot, words, text) and clause.matches(text)
  claim every list in lists {
    any posting in list { posting.slot == slot }
  }

  query.match_has_every_word(clause, text)
}

fn count_in_message(slot: Slot, clause: Clause, words: [Text], lists: [List<Posting>]) -> Size {
  proved require lists.size == words.size and every list in lists { postings.are_in_order(list) }
  proved require every word: Text { words.has(word) == clause.needs(word) }
  claim every text: List<Text> {
    if succeeds and all_record(lists, slot, words, text) { (result > 0) == clause.matches(text) }
  } by {
    if all_record(lists, slot, words, text) and clause.matches(text) {
      match_is_in_every_list(slot, clause, words, lists, text)
    }
  }

  clause.count_in(positions_in(slot, words, lists) else return 0)
}

// Returns where these words are in one message, or none unless it has them all.
fn positions_in(slot: Slot, words: [Text], lists: [List<Posting>]) -> WordPositions? {
  proved require lists.size == words.size and every list in lists { postings.are_in_order(list) }
  claim if succeeds and result is none {
    any list in lists {
      every posting in list { posting.slot != slot }
    }
  }

  claim every text: List<Text> {
    if succeeds and result is some(found) and all_record(lists, slot, words, text) {
      every word in words { positions.numbers(found, word, text) }
    }
  }

  var found = WordPositions()
  for at, list in lists {
    invariant every text: List<Text> {
      if all_record(lists, slot, words, text) {
        every word in words[..at] { positions.numbers(found, word, text) }
      }
    }

    found[words[at]] = try positions_of(slot, list)
  }

  found
}

fn positions_of(slot: Slot, list: [Posting]) -> Positions? {
  proved require postings.are_in_order(list)
  claim if succeeds and result is none {
    every posting in list { posting.slot != slot }
  }

  claim if succeeds and result is some(found) {
    every position: Size {
      found.list.has(position) == any each in postings.as_stored(list) {
        each.slot == slot and postings.unpacked(each.packed, 0).has(position)
      }
    }
  }

  posting = try list.get(list.partition_point(each => each.slot < slot))
  if posting.slot != slot { return none }
  postings.unpack(posting.packed)
}
