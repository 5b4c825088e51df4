import ./replay
import ./season

test "a made-up season can be read, and its seed repeats it" (seed: Int) {
  text = season_text(10, seed)
  expect season.parse(text).radios.size == 9
  expect text == season_text(10, seed)
}

test "the radios learn which truck serves which camp" {
  seed = each(1..=3)
  given = season.parse(season_text(60, seed))
  stories = replay.play(given, seed).journal.stories
  expect stories.count(story => story.first_delivery() is not none) * 10 >= stories.size * 8

  for (camp, truck) in [("ridge_camp", "ridge_truck"), ("lake_camp", "lake_truck")] {
    var delivered = 0, by_truck = 0
    for story in stories {
      if given.name(story.letter.to) != camp { continue }
      (_, delivery) = story.first_delivery() else continue
      delivered += 1
      if delivery.path.any(hop => given.name(hop.taker) == truck) { by_truck += 1 }
    }

    expect delivered > 0 and by_truck * 10 >= delivered * 8
  }
}

// Meetings and outages run on past the day that they belong to.
test "every made-up event is over in the ten days that a season has to spare" (seed: Int) {
  end = replay.play(season.parse(season_text(3, seed)), seed).now
  expect end <= (3 + 10) * minutes.per_day
}
