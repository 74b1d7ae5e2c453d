// Puts the messages that match a query in order, by the BM25 formula.
import ./segment { Message }

// A matching message, and how many times each of the query's clauses matches in it.
pub data Hit { message: Message, counts: List<Size> }

// These are BM25's usual k1 and b.
const saturation = 1.2
const length_weight = 0.75

const noisy_bits = 20  // of the 52 in a score's fraction

// Returns the best match first, and among equals the newest. `frequencies` says how many of the
// index's `total` messages each clause matches.
pub fn rank(take hits: List<Hit>, frequencies: [Int], total: Int) -> List<Message> {
  // No match is lost or repeated.
  claim is_permutation(result, (old hits).map(hit => hit.message))

  rarities = frequencies.map(n => (1.0 + (F64(total - n) + 0.5) / (F64(n) + 0.5)).ln())
  average_length = hits.sum(hit => F64(hit.message.word_count)) / F64(hits.size)
  var scored = List<(F64, Message)>()
  for at, hit in take hits {
    invariant scored.map(each => each.1) == (old hits)[..at].map(each => each.message)

    scored.push((rounded(score(hit, rarities, average_length)), hit.message))
  }

  scored.sort_by(((points, message)) => (-points, age(message), message.path[..]))

  var ranked = List<Message>()
  spec sorted = scored
  for at, (_, message) in take scored {
    invariant ranked == sorted[..at].map(each => each.1)

    ranked.push(message)
  }

  ranked
}

fn score(hit: Hit, rarities: [F64], average_length: F64) -> F64 {
  length = 1.0 - length_weight + length_weight * F64(hit.message.word_count) / average_length
  var points = 0.0
  for clause, count in hit.counts {
    points += rarities[clause] * F64(count) / (F64(count) + saturation * length)
  }

  points
}

// Equal scores that are reached by different arithmetic can differ in their last bits, and that
// mustn't decide a tie. This keeps about nine digits.
fn rounded(points: F64) -> F64 {
  F64.from_bits((points.bits() + (1 << (noisy_bits - 1))) >> noisy_bits << noisy_bits)
}

// A message with no date is older than any other.
fn age(message: Message) -> Int {
  if message.date is some(date) { -date.seconds() } else { Int.max_value() }
}
