// When a link needs an exchange. The report has to be as if every link carried every packet in
// every minute, so a channel rests only while an exchange over it would change nothing. Resting
// only saves time, since no packet's fate depends on which others are sent.
//
// Four things end a channel's rest:
// 1. **It's new.** It runs both rounds in its first minute.
// 2. **There's news at either end.** That radio has written or taken a message, or its scores or
//    receipts have changed. The channel runs both rounds, in that minute and the next.
// 3. **It lost a packet that may matter.** It runs that round again in the next minute.
// 4. **A copy that was waiting can now be taken,** though there's no news: a radio has entered or
//    left a range, a deadline has freed a place, or a share is about to open to urgent mail. The
//    channel runs the round of copies in that minute.
part of network

fn Network.needs(self, channel: Channel, round: Round, at: Minute) -> Bool {
  @has_news(channel.asker, at) or @has_news(channel.giver, at) or channel.is_due(round, at)
}

// Returns the next minute in which an exchange could change something, if no event comes first.
pub fn Network.next_exchange(self) -> Minute? {
  if @channels.is_empty() { return none }
  next = @now + 1
  if @channels.any(channel => @needs(channel, :greetings, next) or @needs(channel, :copies, next)) {
    return next
  }

  // Scores fade on the hour, which is news.
  (@now / minutes.per_hour + 1) * minutes.per_hour
}

fn Network.has_news(self, id: RadioId, at: Minute) -> Bool { @news_until[Int(id)] >= at }

// Some of the radio's links may have had this minute's exchange already, so news lasts for the
// next.
fn Network.mark_news(edit self, id: RadioId) { @news_until[Int(id)] = @now + 1 }

fn Channel.is_due(self, round: Round, at: Minute) -> Bool { @due_until[Int(round)] >= at }

// A loss mustn't be news, or each retry in a crowd would lose more packets than it made up for.
fn Network.mark_retry(edit self, index: Size, round: Round) {
  @channels[index].due_until[Int(round)] = @now + 1
}

// Has each resting channel that passes the test run this minute's round of copies.
fn Network.wake_copies(edit self, is_wanted: fn(Network, Channel) -> Bool) {
  for index in 0..@channels.size {
    channel = @channels[index]
    if not @needs(channel, :copies, @now) and is_wanted(self, channel) {
      @channels[index].due_until[Int(Round.copies)] = @now
    }
  }
}

// Whether the giver has a copy that the asker would take. This costs as much as a round of copies,
// so callers first rule out the channels that their change can't have touched.
fn Network.has_waiting_copy(self, channel: Channel) -> Bool {
  @offers(channel).any(offer => @radio(channel.asker).would_take(offer))
}

// `crossed` has, for each radio, those whose range it has just entered or left. That changes only
// what it does with mail for them: whether it gives, takes or evicts it.
fn Network.wake_after_crossings(edit self, crossed: Map<RadioId, Set<RadioId>>) {
  if crossed.is_empty() { return }
  @wake_copies((network, channel) => {
    ends = [channel.asker, channel.giver]
    is_touched = ends.any(id => {
      crossed.get(id) is some(destinations)
        and ends.any(holder => network.radio(holder).bag.has_mail_for(destinations))
    })

    is_touched and network.has_waiting_copy(channel)
  })
}

// `freed` has the radios on which a deadline has just freed a place.
fn Network.wake_after_deadline(edit self, freed: Set<RadioId>) {
  if freed.is_empty() { return }
  @wake_copies((network, channel) => freed.has(channel.asker) and network.has_waiting_copy(channel))
}

// A copy that a radio is about to take may open its share to urgent ones on its other links. Those
// have to be offered in the same minute, so this looks ahead.
fn Network.wake_before_shares_open(edit self) {
  var opening = Set<RadioId>()
  for channel in @channels {
    if @needs(channel, :copies, @now) and @may_open_share(channel) { opening.add(channel.asker) }
  }

  if opening.is_empty() { return }
  @wake_copies((_, channel) => opening.has(channel.asker))
}

// Whether this minute's round will bring a copy that the asker takes, while its share may be
// keeping out urgent mail.
fn Network.may_open_share(self, channel: Channel) -> Bool {
  @radio(channel.asker).bag.may_shut_out_urgent()
    and not @is_lost(channel, :summary)
    and @offers(channel).any(offer => {
      not @is_lost(channel, :message(offer.message.id)) and @radio(channel.asker).would_take(offer)
    })
}
