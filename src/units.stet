// The times and names that markers, logs and trials have in common.

pub const max_time = 999_999_999_999_999_999

// Microseconds on the game's clock or a sensor's. With 18 digits, a few of them add up in an Int.
pub type Time = Int where -max_time <= it <= max_time

pub fn parse_time(digits: [u8]) -> Time? { Time.of(try digits.to_int()) }

// The game times from `from` up to `to`, but not `to` itself.
pub data Span { from: Time, to: Time }

pub fn Span.has(self, time: Int) -> Bool { @from <= time < @to }

// A trial or a sensor. Each becomes part of a file's name, so it's short, and has no dot or slash.
pub type Name = Text where is_name(it), "must be 1 to 100 letters, digits, - or _"

fn is_name(text: Str) -> Bool {
  1 <= text.size <= 100 and text.bytes.all(c => c.is_letter() or c.is_digit() or c is '-' | '_')
}

pub spec fn are_distinct(names: [Name]) -> Bool {
  every i in 0..names.size {
    every j in i + 1..names.size { names[i] != names[j] }
  }
}
