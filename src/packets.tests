fn packet(at: Minute, from: Size, to: Size, content: Content) -> Packet {
  Packet { at, from: RadioId(from), to: RadioId(to), content }
}

// The model asks this module which packets are lost, so it can't tell if two share their fate.
test "two packets that differ in any way are lost separately" {
  trials = 200_000
  loss = each(1, 30, 60, 99)
  first = Content.message(MessageId(0))
  (later, from, to, content): (Size, Size, Size, Content) = each(
    (1, 0, 1, first),
    (0, 2, 1, first),
    (0, 0, 2, first),
    (0, 1, 0, first),
    (0, 0, 1, Content.message(MessageId(1))),
    (0, 0, 1, Content.hello),
    (0, 0, 1, Content.receipts),
    (0, 0, 1, Content.summary),
  )

  var both_lost = 0
  for at in 0..2 * trials by 2 {
    if packet(at, 0, 1, first).is_lost(loss, 7)
        and packet(at + later, from, to, content).is_lost(loss, 7) {
      both_lost += 1
    }
  }

  chance = (F64(loss) / 100.0).powi(2)
  mean = F64(trials) * chance
  expect (F64(both_lost) - mean).abs() <= 4.0 * (mean * (1.0 - chance)).sqrt()
}
