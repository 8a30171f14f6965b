// The quantities in an experiment. Their ranges are far beyond any instrument's, and are only
// there to keep the arithmetic exact.
import time

pub type Seconds = Int where 0 <= it <= 1_000_000_000

pub type AnyKelvin = Decimal(3)
pub type Kelvin = AnyKelvin where 0 < it <= 1_000_000

pub const max_kelvin: Kelvin = 1_000_000

pub type AnyRate = Decimal(3)
pub type KelvinPerMinute = AnyRate where 0 < it <= 1_000_000

pub fn read_kelvin(text: Str) -> Kelvin? { Kelvin.of(try AnyKelvin.read(text)) }

pub fn read_rate(text: Str) -> KelvinPerMinute? { KelvinPerMinute.of(try AnyRate.read(text)) }

// Where an axis stands, in whatever unit the instrument uses for it.
pub type Position = Decimal(6)

// A place in the sample rack.
pub type Slot = Int where it >= 0

// Names are written into the script as they are, so one can't hold anything that would end a
// command, or start a comment or a spreadsheet's formula.
pub type Name = Text
  where is_name(it), "must be ASCII letters, digits and _ - . + and begin with a letter or a digit"

fn is_name(text: Str) -> Bool {
  first = text.get(0) else return false
  (first.is_letter() or first.is_digit())
    and text.bytes.all(c => c.is_letter() or c.is_digit() or c is '_' | '-' | '.' | '+')
}

// A length of time as people write it, such as "90s" or "1h30m".
pub data Span { seconds: Seconds }

pub Span is Shown {
  fn text(self) -> Text { time.format_duration(Duration.from_seconds(@seconds)) }
}

pub Span is FromText {
  misfit = "must be a time in whole seconds, such as \"90s\" or \"1h30m\""

  fn read(text: Str) -> Span? {
    duration = try time.parse_duration(text)
    if duration != Duration.from_seconds(duration.seconds()) { return none }
    Span { seconds: try Seconds.of(duration.seconds()) }
  }
}

// Writes a number as a person would, with no zeros after its last decimal.
pub fn number_text<D: Decimal>(number: D) -> Text { number.text().without_trailing_zeros() }

// Writes a time as hours, minutes and seconds, such as 1:05:00.
pub fn hms(seconds: Int) -> Text {
  "{seconds / 3600}:{(seconds / 60 % 60).zero_pad(2)}:{(seconds % 60).zero_pad(2)}"
}

expect number_text(Position.units(300_000_000)) == "300"
expect number_text(Position.units(-250_000)) == "-0.25"
expect hms(0) == "0:00:00" and hms(100 * 3600 + 65) == "100:01:05"

test "a span is a whole number of seconds" {
  expect Span.read("1h30m") == Span { seconds: 5400 }
  expect Span.read("1.5m") == Span { seconds: 90 }
  expect Span.read(each("1.5s", "-1s", "90", "", "soon", "40y")) is none
}

test "a name can't carry a command" {
  expect is_name("D2O_0.5+salt-a")
  expect not is_name(each("", "a b", "a\nslot 9", "a#b", "a\"", "a,b", "-a", "=a", "é"))
}
