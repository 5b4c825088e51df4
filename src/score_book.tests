const truck = RadioId(0)
const pack = RadioId(1)
const camp = RadioId(2)

// Links the truck to the pack for a while, and returns true if that counted as a meeting.
fn ScoreBook.meet_pack(edit self, from: Minute, to: Minute) -> Bool {
  @advance_to(from)
  @link_up(pack)
  is_new = @count_meeting(pack)
  @advance_to(to)
  @link_down(pack)
  is_new
}

test "a break of ten minutes is a flicker, and one of eleven is not" {
  var book = ScoreBook(truck)
  expect book.meet_pack(0, 5) and book.score(pack) == 3000
  expect not book.meet_pack(15, 20) and book.score(pack) == 3000
  expect book.meet_pack(31, 35) and book.score(pack) == 5100
}

test "being told again that a link is down doesn't shorten the break" {
  var book = ScoreBook(truck)
  expect book.meet_pack(0, 5)
  book.advance_to(30)
  book.link_down(pack)
  expect book.meet_pack(31, 35)
}

type Gap = Int where 0 <= it <= 10

test "a flickering link leaves the same score as a steady one" (start: u8, blips: List<(u8, Gap)>) {
  var flickering = ScoreBook(truck), steady = ScoreBook(truck)
  var end: Minute = Int(start) + 1
  expect flickering.meet_pack(start, end)
  for (length, gap) in blips {
    expect not flickering.meet_pack(end + gap, end + gap + length)
    end += gap + length
  }

  expect steady.meet_pack(start, end)
  flickering.advance_to(end + 600)
  steady.advance_to(end + 600)
  expect flickering.known == steady.known
}

test "a score holds while the radios are together, and fades on each hour that they're apart" {
  var book = ScoreBook(truck)
  expect book.meet_pack(0, 6000) and book.score(pack) == 3000
  book.advance_to(6059)
  expect book.score(pack) == 3000
  book.advance_to(6120)
  expect book.score(pack) == 2940
}

test "a link over which nothing is heard neither raises a score nor holds it" {
  var book = ScoreBook(truck)
  expect book.meet_pack(0, 5)
  book.advance_to(30)
  book.link_up(pack)
  book.advance_to(120)
  expect book.score(pack) == 2940
}

test "a score is borrowed for third parties only, and only once" {
  var book = ScoreBook(truck)
  expect book.meet_pack(0, 5)
  theirs: Scores = Map.of_pairs([(truck, 9000), (pack, 9000), (camp, 8000)])
  expect book.borrow(pack, theirs)
  expect not book.borrow(pack, theirs)
  expect [truck, pack, camp].map(radio => book.score(radio)) == [0, 3000, 1200]
}
