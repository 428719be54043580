// A UTC time to the nanosecond. The standard library's times can't say 23:59:60, so this is a day
// and the time since its midnight, which runs one second longer on a day that has a leap second.
import json { Json }
import time

pub const second = 1_000_000_000
pub const ordinary_day = 86_400 * second

// Days since 1970, from 1972-01-01, when leap seconds began, through 2199-12-31. Nanoseconds over
// that span still fit in an Int.
pub const first_day = 730
pub const last_day = 84_005
pub type Day = Int where first_day <= it <= last_day

pub type SinceMidnight = Int where 0 <= it < ordinary_day + second

// Any day may have a 23:59:60 here. Only the leap second table knows which ones really do.
pub data Utc { day: Day, nanos: SinceMidnight }

pub fn Utc.is_leap_second(self) -> Bool { @nanos >= ordinary_day }

pub fn Utc.is_before(self, other: Utc) -> Bool {
  @day < other.day or (@day == other.day and @nanos < other.nanos)
}

pub data TimeOfDay { hour: Int, minute: Int, second: Int, nanos: Int }

pub fn Utc.time_of_day(self) -> TimeOfDay {
  claim (result.hour * 3_600 + result.minute * 60 + result.second) * second + result.nanos == @nanos
  claim 0 <= result.hour <= 23 and 0 <= result.minute <= 59 and 0 <= result.nanos < second
  claim if @is_leap_second() {
    result.hour == 23 and result.minute == 59 and result.second == 60
  } else {
    0 <= result.second <= 59
  }

  (seconds, nanos) = (@nanos / second, @nanos % second)
  if @is_leap_second() { return TimeOfDay { hour: 23, minute: 59, second: 60, nanos } }
  TimeOfDay { hour: seconds / 3_600, minute: seconds / 60 % 60, second: seconds % 60, nanos }
}

pub fn date_of(day: Day) -> time.Date { time.Date.from_day_number(day) }

// How many decimals a time is written with.
pub type Digits = Int where 1 <= it <= 9

// How many nanoseconds the last of those decimals is worth.
pub fn last_place(digits: Digits) -> Int { 10.pow(9 - digits) }

// The fraction always has nine digits, so that times sort as text.
pub Utc is Shown {
  fn text(self) -> Text {
    claim result == @written(9)

    @text_with(9)
  }
}

// This drops any later decimals, so round the time first, by `LeapTable.round`.
pub fn Utc.text_with(self, digits: Digits) -> Text {
  claim result == @written(digits)

  face = @time_of_day()
  fraction = face.nanos / last_place(digits)
  prove @written(digits) == written_as(@day, face.hour, face.minute, face.second, fraction, digits)
  minute = "{date_of(@day)}T{face.hour.zero_pad(2)}:{face.minute.zero_pad(2)}"
  "{minute}:{face.second.zero_pad(2)}.{fraction.zero_pad(digits)}Z"
}

// What a time's text has to be.
pub spec fn Utc.written(self, digits: Digits) -> [u8] {
  (seconds, fraction) = (@nanos / second, @nanos % second / 10.power(9 - digits))
  if seconds == 86_400 { return written_as(@day, 23, 59, 60, fraction, digits) }
  written_as(@day, seconds / 3_600, seconds % 3_600 / 60, seconds % 60, fraction, digits)
}

spec fn written_as(
  day: Int,
  hour: Int,
  minute: Int,
  seconds: Int,
  fraction: Int,
  digits: Int,
) -> [u8] {
  written_date(day)
    + "T"
    + zero_padded(hour, 2)
    + ":"
    + zero_padded(minute, 2)
    + ":"
    + zero_padded(seconds, 2)
    + "."
    + zero_padded(fraction, digits)
    + "Z"
}

pub spec fn written_date(day: Int) -> [u8] { time.date_text(time.date_of_epoch_day(day)) }

// A leap second is written as 23:59:60 and its fraction, after the date of the day that it ends.
pub proof fn leap_second_is_written_60(instant: Utc, digits: Digits) {
  require instant.nanos >= ordinary_day
  claim instant.written(digits)
    == written_date(instant.day)
      + "T23:59:60."
      + zero_padded((instant.nanos - ordinary_day) / 10.power(9 - digits), digits)
      + "Z"
}

pub Utc is FromText {
  misfit = "must be a UTC time from 1972 to 2199, such as 2016-12-31T23:59:60.25Z"

  fn read(text: Str) -> Utc? {
    (date, rest) = (try text.strip_suffix("Z")).cut('T')
    day = try Day.of((try time.Date.parse(date)).day_number())
    (whole, fraction) = (try rest).cut('.')
    nanos = if fraction is some(digits) { try read_fraction(digits) } else { 0 }
    Utc { day, nanos: (try read_seconds(whole)) * second + nanos }
  }
}

pub Utc is Json

// Reads HH:MM:SS as the seconds since midnight.
fn read_seconds(text: Str) -> Int? {
  if text == "23:59:60" { return 86_400 }
  if text.size != 8 { return none }
  (try time.TimeOfDay.parse(text)).ms_since_midnight() / 1_000
}

// Reads the one to nine digits after the decimal point as nanoseconds.
fn read_fraction(digits: Str) -> Int? {
  if not (1 <= digits.size <= 9) { return none }
  Int(try digits.pad_end(9, '0').to_u64())
}
