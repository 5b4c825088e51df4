// Turns a played season into the text that the command prints.
import unicode
import ./journal { Delivery, Happening, Story }
import ./messages { MessageId, has_come }
import ./minutes { Minute }
import ./network { Network }
import ./score_book { RadioId }
import ./scores { Score }
import ./season { Season }

// People count messages from 1.
fn number(id: MessageId) -> Int { Int(id) + 1 }

fn scored(season: Season, radio: RadioId, score: Score) -> Text { "{season.name(radio)} ({score})" }

// Returns a paragraph for each message, and then the totals.
pub fn messages_text(season: Season, network: Network) -> Text {
  holders = holders_by_message(network)
  var text = ""
  for index, story in network.journal.stories {
    text.add(story_text(season, MessageId(index), story, holders[index], network.now))
    text.add("\n")
  }

  text + totals_text(network.journal.stories) + totals_by_kind_text(network)
}

// Returns the radios that still hold each message.
fn holders_by_message(network: Network) -> List<List<RadioId>> {
  var holders = List.filled(network.journal.stories.size, List<RadioId>())
  for radio in network.radios {
    for id in radio.bag.held_ids() { holders[Int(id)].push(radio.id) }
  }

  holders
}

fn has_missed(story: Story, end: Minute) -> Bool {
  has_come(story.letter.deadline, end) and story.first_delivery() is none
}

fn story_text(
  season: Season,
  id: MessageId,
  story: Story,
  holders: [RadioId],
  end: Minute,
) -> Text {
  writer = season.name(story.letter.from)
  var text = "Message {number(id)}, {writer} to {season.name(story.letter.to)}"
  if story.letter.is_urgent { text.add(", urgent") }
  if story.letter.deadline is some(at) { text.add(", due before day {minutes.text(at)}") }
  if not story.letter.text.is_empty() { text.add(": {story.letter.text}") }

  arrival = story.first_delivery()
  if arrival is some((at, delivery)) {
    took = minutes.length_text(at - story.written_at)
    text.add("\n  Delivered in {took} by {path_text(season, story, delivery)}\n")
  } else if has_missed(story, end) {
    text.add("\n  Missed its deadline\n")
  } else {
    text.add("\n  Not delivered, and {holders_text(season, holders)}\n")
  }

  text.add("    day {minutes.text(story.written_at)}  written on {writer}\n")
  for entry in story.entries {
    is_on_path = arrival is some((at, delivery)) and match entry.happening {
      :copied(hop) => delivery.path.has(hop)
      :delivered(_) => entry.at == at
      else => false
    }

    mark = if is_on_path { "*" } else { " " }
    text.add("  {mark} day {minutes.text(entry.at)}  {happening_text(season, entry.happening)}\n")
  }

  text
}

fn path_text(season: Season, story: Story, delivery: Delivery) -> Text {
  radios = delivery.path.map(hop => hop.giver) + [delivery.giver, story.letter.to]
  radios.map(radio => Text(season.name(radio))).join(" > ")
}

fn holders_text(season: Season, holders: [RadioId]) -> Text {
  names = holders.map(radio => Text(season.name(radio)))
  if names.is_empty() { "no copy is left" } else { "still held by {names.join(", ")}" }
}

fn happening_text(season: Season, happening: Happening) -> Text {
  match happening {
    :copied(hop) => {
      giver = scored(season, hop.giver, hop.giver_score)
      "{giver} copied it to {scored(season, hop.taker, hop.taker_score)}"
    }
    :delivered(delivery) => "{scored(season, delivery.giver, delivery.giver_score)} delivered it"
    :evicted(eviction) => {
      kind = if eviction.is_newcomer_urgent { "urgent message" } else { "message" }
      newcomer = "{kind} {number(eviction.newcomer)} ({eviction.newcomer_score})"
      "{scored(season, eviction.radio, eviction.score)} evicted it for {newcomer}"
    }
    :dropped_on_receipt(radio) => "{season.name(radio)} got the receipt and dropped it"
    :dropped_at_deadline(radio) => "{season.name(radio)} dropped it at its deadline"
    :wiped(radio) => "{season.name(radio)} was wiped and lost it"
  }
}

// Returns the middle wait, or the shorter of the two in the middle.
fn median(waits: [Int]) -> Int? {
  claim (result is none) == waits.is_empty()

  // Fewer than half of the waits are shorter, and at most half are longer.
  claim if result is some(middle) {
    waits.has(middle)
      and waits.count(wait => wait < middle) * 2 < waits.size
      and waits.count(wait => wait > middle) * 2 <= waits.size
  }

  waits.sorted().get((waits.size - 1) / 2)
}

// Returns how long a message took to arrive, if it did.
fn wait_for(story: Story) -> Int? {
  (at, _) = try story.first_delivery()
  at - story.written_at
}

fn median_text(waits: [Int]) -> Text {
  wait = median(waits) else return ""
  ", with a median wait of {minutes.length_text(wait)}"
}

fn totals_text(stories: [Story]) -> Text {
  var handoffs = 0, evictions = 0
  for story in stories {
    handoffs += story.entries.count(entry => entry.happening is :copied(_))
    evictions += story.entries.count(entry => entry.happening is :evicted(_))
  }

  waits = stories.filter_map(wait_for)
  "Delivered {waits.size.with_commas()} of {stories.size.with_noun("message")}{median_text(waits)}"
    + ". {handoffs.with_noun("handoff")} to carriers, {evictions.with_noun("eviction")}.\n"
}

// Returns a line for each kind of message, or nothing if no message has a deadline.
fn totals_by_kind_text(network: Network) -> Text {
  stories = network.journal.stories
  if stories.all(story => story.letter.deadline is none) { return "" }

  var text = ""
  for (kind, is_urgent) in [("Urgent", true), ("Ordinary", false)] {
    of_kind = stories.filter(story => story.letter.is_urgent == is_urgent)
    waits = of_kind.filter_map(wait_for)
    missed = of_kind.count(story => has_missed(story, network.now))
    text.add("{kind}: delivered {waits.size.with_commas()} of {of_kind.size.with_commas()}")
    text.add("{median_text(waits)}. {missed.with_commas()} missed.\n")
  }

  text
}

// Returns a table with a row for each radio, and a column for each radio that it might reach.
pub fn scores_text(season: Season, network: Network) -> Text {
  var rows: List<List<Text>> = [[""] + season.radios.map(setup => setup.name)]
  for radio in network.radios {
    cells = network.radios.map(other => {
      if other.id == radio.id { return "-" }
      meetings = network.journal.meetings.get((radio.id, other.id)) else 0
      "{radio.book.score(other.id)} ({meetings})"
    })

    rows.push([Text(season.name(radio.id))] + cells)
  }

  alignments = [unicode.Align.left] + List.filled(season.radios.size, unicode.Align.right)
  heading = "Each row's score (and meetings) for each column, at day {minutes.text(network.now)}:\n"
  heading + unicode.format_table(rows, alignments)
}
