// Times as the log writes them, and as the screen shows them.
import time

// A time in the log, in microseconds. The range covers the years 0 to 9999.
pub type Instant = Int where -(1 << 58) <= it <= 1 << 58

pub const millisecond = 1000
pub const second = 1_000_000
pub const minute = 60 * second
pub const hour = 60 * minute
pub const day = 24 * hour

// A log counts plain seconds, or has timestamps at some offset from UTC, in minutes.
pub type Notation = seconds | timestamps(time.Offset)

pub fn parse(text: Str) -> (Instant, Notation)? {
  if parse_seconds(text) is some(at) { return (at, :seconds) }
  parse_timestamp(text) else parse_timestamp("{text.trim_suffix(" UTC")}Z")
}

// Digits beyond a microsecond are dropped, as they are from a timestamp.
fn parse_seconds(text: Str) -> Instant? {
  (whole, fraction) = text.cut('.')
  digits = fraction else "0"
  if digits.is_empty() or not digits.bytes.all(byte => byte.is_digit()) { return none }
  micros = try digits.first_bytes(6).pad_end(6, '0').to_u64()
  Instant.of(i128(try whole.to_u64()) * second + i128(micros))
}

fn parse_timestamp(text: Str) -> (Instant, Notation)? {
  (stamp, offset) = time.Timestamp.parse_zoned(text) catch _ { return none }
  at = stamp.moment().micros()

  // The library reads a leap second as the next second, which would shuffle the lines of the two.
  is_leap = text.split(':').get(2) is some(seconds) and seconds.starts_with("60")
  (Instant(if is_leap { at - at.floor_mod(second) - 1 } else { at }), :timestamps(offset))
}

// What a typed time could mean, likeliest first. A time of day may be on the cursor's day or next
// to it, since a log can cross midnight.
pub fn Notation.meanings(self, typed: Str, cursor: Instant) -> List<Int> {
  if typed.strip_prefix("+") is some(rest) and time.parse_duration(rest) is some(distance) {
    return [cursor + distance.micros()]
  }

  if typed.strip_prefix("-") is some(rest) and time.parse_duration(rest) is some(distance) {
    return [cursor - distance.micros()]
  }

  :timestamps(offset) = self else return [parse_seconds(typed.trim_suffix("s")) else return []]
  if parse_timestamp("{typed}Z") is some((local, _)) { return [local - offset * minute] }
  if parse(typed) is some((at, :timestamps(_))) { return [at] }
  time_of_day = if typed.count(":") == 1 { "{typed}:00" } else { "{typed}" }
  (local, _) = parse_timestamp("{@label(cursor, day)} {time_of_day}Z") else return []
  [0, day, -day].map(shift => local - offset * minute + shift)
}

// The instant as the log's own clock reads it.
pub fn Notation.local(self, at: Instant) -> Int {
  match self {
    :seconds => at
    :timestamps(offset) => at + offset * minute
  }
}

// The whole time, with its date if it has one. No two instants have the same text.
pub fn Notation.exact(self, at: Instant) -> Text {
  text = @label(at, if at % millisecond == 0 { millisecond } else { 1 })
  if self is :seconds { text } else { "{@label(at, day)} {text}" }
}

// A short time, with enough digits to tell it from one that's `spacing` away.
pub fn Notation.label(self, at: Instant, spacing: Int) -> Text {
  local = @local(at)
  micros = local.floor_mod(second)
  fraction = if spacing >= second {
    ""
  } else if spacing >= millisecond {
    ".{(micros / millisecond).zero_pad(3)}"
  } else {
    ".{micros.zero_pad(6)}"
  }

  if self is :seconds { return "{local / second}{fraction}s" }
  moment = Moment.from_seconds(local.floor_div(second))
  if spacing >= day { return "{time.date(moment)}" }
  parts = time.time_of_day(moment)
  "{parts.hour.zero_pad(2)}:{parts.minute.zero_pad(2)}:{parts.second.zero_pad(2)}{fraction}"
}

// A length of time, rounded down. The waits of many sessions can add up to more than an Int.
pub fn duration(micros: i128) -> Text {
  if micros == 0 { return "0s" }
  if micros < millisecond { return "{micros}µs" }
  if micros < second { return "{micros / millisecond}ms" }
  if micros < minute { return "{micros / second}.{micros % second / 100_000}s" }
  if micros < hour {
    return "{micros / minute}m{Int(micros % minute / second).zero_pad(2)}s"
  }

  "{micros / hour}h{Int(micros % hour / minute).zero_pad(2)}m"
}
