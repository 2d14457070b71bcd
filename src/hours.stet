// Lengths of time as people write them: 40, or 37:30.

// Returns the length in minutes.
pub fn parse(text: Str) -> Int? {
  (whole, fraction) = text.cut(':')
  digits = fraction else "00"
  minutes = try digits.parse_digits(10)
  if digits.size != 2 or minutes >= 60 { return none }
  hours = try u32.of(try whole.parse_digits(10))
  Int(hours) * 60 + Int(minutes)
}

pub fn show(minutes: Int) -> Text {
  sign = if minutes < 0 { "-" } else { "" }
  "{sign}{minutes.abs() / 60}:{(minutes.abs() % 60).zero_pad(2)}"
}

pub fn show_signed(minutes: Int) -> Text {
  if minutes > 0 { "+{show(minutes)}" } else { show(minutes) }
}

test parse {
  "40"                   => 2400
  "37:30"                => 2250
  "0:05"                 => 5
  "7.5"                  => none
  "7:5"                  => none
  "7:60"                 => none
  ":30"                  => none
  "-1"                   => none
  ""                     => none
  "99999999999999999999" => none
}

test show {
  0    => "0:00"
  2250 => "37:30"
  -5   => "-0:05"
}

test show_signed {
  1350 => "+22:30"
  -1   => "-0:01"
}

test "what's shown reads back" (minutes: u32) { expect parse(show(minutes)) == Int(minutes) }
