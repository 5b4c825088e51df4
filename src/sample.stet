// Makes up a season for a small planting outfit, whose crews have habits but no timetable.
import random
import ./minutes

// This leaves the last day's meetings and outages time to end before a season has to.
pub type Days = Int where 0 <= it <= 3650

table Unit    | room: Int {
  town        | 40
  lake_truck  | 8
  ridge_truck | 8
  lake_camp   | 20
  ridge_camp  | 20
  ana         | 4
  ben         | 4
  cleo        | 4
  dev         | 4
}

// On `percent` of days, two radios meet at about `hour` for up to `longest` minutes.
data Habit { a: Unit, b: Unit, hour: Int, longest: Int, percent: Int }

// No road reaches the ridge camp, so its mail goes on foot from the work site.
const habits: List<Habit> = [
  Habit { a: :town, b: :lake_truck, hour: 6, longest: 60, percent: 70 },
  Habit { a: :town, b: :ridge_truck, hour: 6, longest: 60, percent: 50 },
  Habit { a: :lake_truck, b: :lake_camp, hour: 10, longest: 45, percent: 60 },
  Habit { a: :lake_truck, b: :ana, hour: 12, longest: 20, percent: 30 },
  Habit { a: :ridge_truck, b: :cleo, hour: 12, longest: 20, percent: 50 },
  Habit { a: :ridge_truck, b: :dev, hour: 13, longest: 20, percent: 20 },
  Habit { a: :ana, b: :ben, hour: 9, longest: 360, percent: 80 },
  Habit { a: :cleo, b: :dev, hour: 14, longest: 180, percent: 70 },
  Habit { a: :ben, b: :dev, hour: 15, longest: 15, percent: 10 },
  Habit { a: :lake_truck, b: :ridge_truck, hour: 16, longest: 5, percent: 15 },
  Habit { a: :ana, b: :lake_camp, hour: 19, longest: 600, percent: 90 },
  Habit { a: :ben, b: :lake_camp, hour: 19, longest: 600, percent: 90 },
  Habit { a: :cleo, b: :ridge_camp, hour: 19, longest: 600, percent: 40 },
  Habit { a: :dev, b: :ridge_camp, hour: 19, longest: 600, percent: 90 },
]

data Errand { from: Unit, to: Unit, text: Text, percent: Int }

const errands: List<Errand> = [
  Errand { from: :town, to: :ridge_camp, text: "Seedlings are on the way", percent: 50 },
  Errand { from: :town, to: :lake_camp, text: "The checker is coming", percent: 40 },
  Errand { from: :ridge_camp, to: :town, text: "Send propane and coffee", percent: 40 },
  Errand { from: :lake_camp, to: :town, text: "Here are today's tallies", percent: 60 },
  Errand { from: :ana, to: :cleo, text: "Bear on the east block", percent: 10 },
]

data Line { at: Int, action: Text }

type Author { rng: random.Rng, lines: List<Line> = [] }

// Returns the text of a season file.
pub fn season_text(days: Days, seed: Int) -> Text {
  var author = Author { rng: random.new(seed) }
  for day in 0..days { author.add_day(day * minutes.per_day) }

  var text = ""
  for unit in Unit.all { text.add("radio {unit.name} room {unit.room}\n") }
  for line in author.lines.sorted_by(line => line.at) {
    text.add("{minutes.text(line.at)} {line.action}\n")
  }

  text
}

fn Author.happens(edit self, percent: Int) -> Bool { @rng.below(100) < percent }

fn Author.add_any_time(edit self, midnight: Int, take action: Text) {
  at = midnight + @rng.below(minutes.per_day)
  @lines.push(Line { at, action })
}

fn Author.add_day(edit self, midnight: Int) {
  for habit in habits {
    if @happens(habit.percent) { @add_meeting(midnight, habit) }
  }

  for errand in errands {
    if @happens(errand.percent) {
      @add_any_time(midnight, "send {errand.from.name} {errand.to.name} {errand.text}")
    }
  }

  for unit in Unit.all {
    hours_off = @rng.between(1, 24)
    if @happens(3) { @add_any_time(midnight, "off {unit.name} {hours_off}h") }
    if @rng.below(300) == 0 { @add_any_time(midnight, "wipe {unit.name}") }
  }
}

fn Author.add_meeting(edit self, midnight: Int, habit: Habit) {
  var at = midnight + habit.hour * minutes.per_hour + @rng.between(-60, 60)
  loss = if @happens(20) { " loss {@rng.between(1, 6) * 10}%" } else { "" }

  // Some links flicker, and so come in several pieces.
  pieces = if @happens(25) { @rng.between(2, 4) } else { 1 }
  for _ in 0..pieces {
    length = @rng.between(1, habit.longest / pieces)
    @lines.push(Line { at, action: "meet {habit.a.name} {habit.b.name} {length}m{loss}" })
    at += length + @rng.between(1, 10)
  }
}
