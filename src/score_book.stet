// What one radio has learned about who it meets: a score for reaching each other radio.
import ./minutes { Minute }
import ./scores { Score }

// A link that's back within this many minutes of dropping has only flickered.
const flicker_minutes = 10

pub type RadioId = distinct Int where it >= 0

// A radio that has no entry has a score of 0.
pub type Scores = Map<RadioId, Score>

pub fn score_for(known: Scores, destination: RadioId) -> Score {
  claim result == if known.has(destination) { known[destination] } else { 0 }

  known.get(destination) else 0
}

// The latest meeting with one radio, which lasts through any flickers.
pub data Meeting {
  dropped_at: Minute? = none,  // This is none while the link is up.
  is_counted: Bool = false,    // A meeting counts once something is heard over the link.
}

fn Meeting.is_over(self, now: Minute) -> Bool {
  claim result == (@dropped_at is some(dropped) and now - dropped > 10)

  @dropped_at is some(dropped) and now - dropped > flicker_minutes
}

fn Meeting.is_in_range(self) -> Bool { @is_counted and @dropped_at is none }

// Returns how many times the clock strikes the hour after `from` and up to `to`, leaving out those
// that fall during the meeting.
fn hours_apart(meeting: Meeting?, from: Minute, to: Minute) -> Size {
  var apart_since: Int = from
  if meeting is some(latest) and latest.is_counted {
    dropped = latest.dropped_at else return 0
    apart_since = max(from, dropped + flicker_minutes)
  }

  max(to / minutes.per_hour - apart_since / minutes.per_hour, 0)
}

pub type ScoreBook {
  pub readonly owner: RadioId,
  pub readonly now: Minute = 0,
  pub readonly known: Scores = Map(),
  pub readonly meetings: Map<RadioId, Meeting> = Map(),
}
  // No learned score reaches the top, so a radio that's in range beats every one that isn't.
  claim every other: RadioId { score_for(@known, other) < 10_000 }

pub fn ScoreBook.new(owner: RadioId) -> ScoreBook { ScoreBook { owner } }

pub fn ScoreBook.score(self, destination: RadioId) -> Score { score_for(@known, destination) }

// Whether the link to `peer` is up, and their present meeting has been counted.
pub fn ScoreBook.is_in_range(self, peer: RadioId) -> Bool {
  @meetings.get(peer) is some(meeting) and meeting.is_in_range()
}

// Returns the score that decides copying and evicting. Nothing is ever learned from it.
pub fn ScoreBook.carrier_score(self, destination: RadioId) -> Score {
  claim (result == 10_000) == @is_in_range(destination)

  if @is_in_range(destination) { scores.max_score } else { @score(destination) }
}

pub fn ScoreBook.carrier_scores(self) -> Scores {
  claim every other: RadioId { score_for(result, other) == @carrier_score(other) }

  var all = @known
  for peer, meeting in @meetings {
    if meeting.is_in_range() { all[peer] = scores.max_score }
  }

  all
}

// Whether the score has lost at least a point for each hour apart, up to `now`.
spec fn ScoreBook.has_faded(self, before: ScoreBook, other: RadioId, now: Minute) -> Bool {
  hours = hours_apart(before.meetings.get(other), before.now, now)
  @score(other) <= max(before.score(other) - hours, 0)
}

// Moves the clock forward, and fades the scores by the hours that pass.
pub fn ScoreBook.advance_to(edit self, now: Minute) {
  require now >= @now

  // Time alone never raises a score.
  claim every other: RadioId { @score(other) <= (old self).score(other) }
  claim every other, meeting in @meetings {
    if meeting.is_counted and not meeting.is_over(now) { @score(other) == (old self).score(other) }
  }

  // Outside a meeting, each hour lowers a score until it's gone.
  claim every other: RadioId { @has_faded(old self, other, now) }

  claim @now == now and identical(@meetings, old @meetings)

  if now / minutes.per_hour > @now / minutes.per_hour {
    others = @known.keys()
    for done, other in others {
      invariant every radio in others[..done] { @has_faded(old self, radio, now) }

      @known[other] = scores.faded(@score(other), hours_apart(@meetings.get(other), @now, now))
    }
  }

  @now = now
}

pub fn ScoreBook.link_up(edit self, peer: RadioId) {
  if edit @meetings.get(peer) is some(meeting) and not meeting.is_over(@now) {
    meeting.dropped_at = none
  } else {
    @meetings[peer] = Meeting {}
  }
}

// A link that's already down keeps its time, or a meeting that's over could be revived.
pub fn ScoreBook.link_down(edit self, peer: RadioId) {
  if edit @meetings.get(peer) is some(meeting) and meeting.dropped_at is none {
    meeting.dropped_at = @now
  }
}

// Notes that `peer` was heard. If their link is up and that's the first time in this meeting, it
// raises the score for `peer` and returns true.
pub fn ScoreBook.count_meeting(edit self, peer: RadioId) -> Bool {
  claim @score(peer)
    == if result { scores.raised((old self).score(peer)) } else { (old self).score(peer) }

  edit meeting = @meetings.get(peer) else return false
  if meeting.is_counted or meeting.dropped_at is not none { return false }
  meeting.is_counted = true
  @known[peer] = scores.raised(@score(peer))
  true
}

// Borrows from the scores of `peer`, and returns true if any of this book's rose. Each becomes the
// better of the two and not their sum, so hearing the same news again adds nothing.
pub fn ScoreBook.borrow(edit self, peer: RadioId, theirs: Scores) -> Bool {
  // Nothing is borrowed for `peer` itself, and a borrowed score stays below the lender's.
  claim @score(peer) == (old self).score(peer)
  claim every other: RadioId {
    @score(other) == (old self).score(other)
      or (old self).score(other) < @score(other) < score_for(theirs, other)
  }

  claim every other: RadioId {
    if other != @owner and other != peer {
      @score(other)
        == max((old self).score(other), scores.borrowed(@score(peer), score_for(theirs, other)))
    }
  }

  to_peer = @score(peer)
  var has_risen = false
  for other, onward in theirs {
    offered = scores.borrowed(to_peer, onward)
    if other != @owner and other != peer and offered > @score(other) {
      @known[other] = offered
      has_risen = true
    }
  }

  has_risen
}
