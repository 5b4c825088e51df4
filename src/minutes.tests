test parse {
  "1", "00:00"          => 0
  "2", "6:30"           => 1830
  "1", "23:59"          => 1439
  "0", "06:30"          => none
  "1", "24:00"          => none
  "1", "06:60"          => none
  "1", "06:5"           => none
  "1", "0630"           => none
  "4294967296", "06:30" => none
}

test parse_length {
  "20m" => 20
  "3h"  => 180
  "2d"  => 2880
  "0m"  => none
  "-5m" => none
  "20"  => none
  "h"   => none
}

test length_text {
  0    => "0m"
  59   => "59m"
  60   => "1h 0m"
  1439 => "23h 59m"
  1440 => "1d 0h 0m"
  1445 => "1d 0h 5m"
}

test "a time reads back as it was written" (at: u32) {
  written = text(at)
  (day, some(time)) = written.cut(' ') else panic("a time has two words")
  expect parse(day, time) == Int(at)
}
