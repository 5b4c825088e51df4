// The arithmetic of a score, which says how likely a radio is to get a message to another one.
must not panic

pub const max_score = 10_000

pub type Score = Int where 0 <= it <= max_score

const meeting_gain_percent = 30
const borrowed_percent = 50
const hourly_kept_percent = 99

// Returns the score after a meeting, which closes part of the distance to the top.
pub fn raised(score: Score) -> Score {
  // A meeting never lowers a score, and it raises any that isn't within rounding of the top.
  claim result >= score
  claim if score < max_score - 3 { result > score }

  score + (max_score - score) * meeting_gain_percent / 100
}

// Returns what it's worth to know an acquaintance who can reach a destination.
pub fn borrowed(to_acquaintance: Score, onward: Score) -> Score {
  // Hearsay is worth less than its source's own score, so two radios can't talk each other up.
  claim result < onward or result == 0
  claim result <= to_acquaintance
  claim result == to_acquaintance * onward / 20_000

  to_acquaintance * onward / max_score * borrowed_percent / 100
}

// Returns the score after some hours apart. It's rounded down after each hour, so the result
// doesn't depend on how often the radio looks at its clock.
pub fn faded(score: Score, hours: Size) -> Score {
  // Time never raises a score, and every hour lowers it until it's gone.
  claim result <= max(score - hours, 0)
  claim if hours == 0 { result == score }

  var left: Score = score
  for hour in 0..hours {
    invariant left <= max(score - hour, 0)

    if left == 0 { break }
    left = left * hourly_kept_percent / 100
  }

  left
}
