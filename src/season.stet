// Reads a season file, which lists the radios and what happens to them. README.md has the format.
import ./mailbag { Share }
import ./minutes { Length, Minute }
import ./score_book { RadioId }

const default_room = 20
const last_day = 3660
const longest_season = last_day * minutes.per_day
const lifetime_range = "a length from 1m to {last_day}d"

pub data RadioSetup { name: Text, room: Size = default_room, share: Share? = none }

// Two different radios, in the order that they were declared.
pub data Pair { first: RadioId, second: RadioId } where first < second

pub fn Pair.has(self, radio: RadioId) -> Bool { radio == @first or radio == @second }

pub type Percent = Int where 0 <= it <= 100

// How long after a message is written its deadline comes. It may be as long as a season.
pub data Lifetime { length: Length } where 1 <= length <= longest_season

pub Lifetime is Shown, FromText {
  misfit = "must be {lifetime_range}"
  fn text(self) -> Text { "{@length}m" }

  fn read(text: Str) -> Lifetime? {
    length = try minutes.parse_length(text)
    if length <= longest_season { Lifetime { length } } else { none }
  }
}

// `loss` is the chance that each packet is lost.
pub data Contact { pair: Pair, until: Minute, loss: Percent = 0 }

pub data Letter {
  from: RadioId,
  to: RadioId,
  text: Text,
  is_urgent: Bool = false,
  deadline: Minute? = none,
}

pub data Outage { radio: RadioId, until: Minute }

pub type Action = meet(Contact) | send(Letter) | off(Outage) | wipe(RadioId)

pub data Event { at: Minute, action: Action }

// Whether it begins by the last day, and is over by the midnight that ends that day.
fn Event.is_in_season(self) -> Bool {
  match @action {
    :meet(Contact { until, .. }) | :off(Outage { until, .. }) => until <= longest_season
    :send(_) | :wipe(_) => @at < longest_season
  }
}

// A RadioId is a position in `radios`. The events are in the order that they happen.
pub data Season { radios: List<RadioSetup> = [], events: List<Event> = [] }

pub fn Season.name(self, radio: RadioId) -> Str { @radios[Int(radio)].name }

pub data BadLine { number: Int, problem: Text }

data Problem { text: Text }

fn expected(what: Str) -> Problem { Problem { text: "expected {what}" } }

type Parser { expire: Lifetime?, season: Season = Season {}, ids: Map<Text, RadioId> = Map() }

// `expire` gives each message from `send` a deadline.
pub fn parse(input: Str, expire: Lifetime? = none) -> Season {
  var parser = Parser { expire }
  for index, line in input.trim_prefix("\u{feff}").lines() {
    parser.add_line(line) catch e { fail BadLine { number: index + 1, problem: e.text } }
  }

  var season = take parser.season

  // A wipe comes first in its minute, so it never erases a message that's written in that minute.
  season.events.sort_by(event => (event.at, event.action is not :wipe(_)))
  season
}

fn is_line_end(c: Char) -> Bool { c is '\n'..='\r' | '\u{85}' | '\u{2028}' | '\u{2029}' }

fn Parser.add_line(edit self, line: Str) {
  // A comment that has another kind of line end would hide what follows, so it's refused below.
  if line.trim().starts_with("#") and not line.chars.any(is_line_end) { return }

  // Names and texts are printed later, so they mustn't be able to control a terminal.
  if line.chars.any(c => c != '\t' and c.is_unsafe_to_print()) {
    fail Problem { text: "the line has a control character" }
  }

  words = line.words().list()
  match words {
    [] => {}
    ["radio", ..] => @add_radio(words[1..])
    [day, time, verb, ..] => {
      at = minutes.parse(day, time) else fail expected("a day and a time, as in 1 06:30")
      event = Event { at, action: @action(at, verb, words[3..]) }
      if not event.is_in_season() {
        fail Problem { text: "a season has to end by day {last_day}" }
      }

      @season.events.push(event)
    }
    else => fail expected("radio NAME, or DAY HH:MM and what happens")
  }
}

fn Parser.add_radio(edit self, words: [Str]) {
  setup = match words {
    [name] => RadioSetup { name }
    [name, "room", room] => RadioSetup { name, room: parse_room(room) }
    [name, "share", share] => RadioSetup { name, share: parse_share(share) }
    [name, "room", room, "share", share] => RadioSetup {
      name,
      room: parse_room(room),
      share: parse_share(share),
    }
    else => fail expected("radio NAME [room COUNT] [share COUNT]")
  }

  if @ids.has(setup.name) {
    fail Problem { text: "radio {setup.name} is already declared" }
  }

  @ids[setup.name] = RadioId(@season.radios.size)
  @season.radios.push(setup)
}

fn parse_message_count(word: Str) -> Size? { Size.of(try word.parse_digits(10)) }

fn parse_room(word: Str) -> Size {
  parse_message_count(word) else fail expected("a number of messages after room")
}

fn parse_share(word: Str) -> Share {
  if parse_message_count(word) is some(count) and count >= 1 { return count }
  fail expected("a number of messages after share, and at least 1")
}

fn parse_percent(word: Str) -> Percent? {
  digits = try word.strip_suffix("%")
  Percent.of(try digits.parse_digits(10))
}

// `words` are those that follow the verb.
fn Parser.action(self, at: Minute, verb: Str, words: [Str]) -> Action {
  match verb {
    "meet" => :meet(@contact(at, words))
    "send" => :send(@ordinary_letter(at, words))
    "urgent" => :send(@urgent_letter(at, words))
    "off" => :off(@outage(at, words))
    "wipe" => :wipe(@wiped_radio(words))
    else => fail expected("meet, send, urgent, off or wipe")
  }
}

fn Parser.contact(self, at: Minute, words: [Str]) -> Contact {
  ([a, b, length] | [a, b, length, "loss", _]) =
    words else fail expected("meet RADIO RADIO LENGTH [loss PERCENT]")

  loss = parse_percent(words.get(4) else "0%") else fail expected("a loss from 0% to 100%")
  (one, other) = @two_radios(a, b)
  pair = Pair { first: min(one, other), second: max(one, other) }
  Contact { pair, until: at + parse_length(length), loss }
}

fn Parser.ordinary_letter(self, at: Minute, words: [Str]) -> Letter {
  [from, to, ..] = words else fail expected("send FROM TO [TEXT]")
  Letter { ..@letter(from, to, words[2..]), deadline: @expire.map(expire => at + expire.length) }
}

fn Parser.urgent_letter(self, at: Minute, words: [Str]) -> Letter {
  [from, to, length, ..] = words else fail expected("urgent FROM TO LENGTH [TEXT]")
  letter = @letter(from, to, words[3..])
  lifetime = Lifetime.read(length) else fail expected(lifetime_range)
  Letter { ..letter, is_urgent: true, deadline: at + lifetime.length }
}

fn Parser.letter(self, from_name: Str, to_name: Str, words: [Str]) -> Letter {
  (from, to) = @two_radios(from_name, to_name)
  Letter { from, to, text: words.join(" ") }
}

fn Parser.outage(self, at: Minute, words: [Str]) -> Outage {
  [name, length] = words else fail expected("off RADIO LENGTH")
  Outage { radio: @radio(name), until: at + parse_length(length) }
}

fn Parser.wiped_radio(self, words: [Str]) -> RadioId {
  [name] = words else fail expected("wipe RADIO")
  @radio(name)
}

fn parse_length(word: Str) -> Length {
  minutes.parse_length(word) else fail expected("a length, such as 20m, 3h or 2d")
}

fn Parser.radio(self, name: Str) -> RadioId {
  @ids.get(name) else fail Problem { text: "radio {name} hasn't been declared" }
}

fn Parser.two_radios(self, a: Str, b: Str) -> (RadioId, RadioId) {
  if a == b { fail expected("two different radios") }
  (@radio(a), @radio(b))
}
