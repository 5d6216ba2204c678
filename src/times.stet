// Times in the bath, as she types them and as she reads them.

// A time that she gives: a patch of the test strip, or the length of a dip.
pub type Seconds = Int where 0 <= it <= 0xffff_ffff

pub type BadTime = unreadable(Text) | no_unit(Text) | too_long(Text)

pub fn BadTime.message(self) -> Text {
  match self {
    :unreadable(typed) => "Can't read \"{typed}\". Write a time as 1:30, 90s or 4m."
    :no_unit(typed) => "Minutes or seconds? Write {typed}m or {typed}s."
    :too_long(typed) => "{typed} is too long for a bath."
  }
}

// Reads "1:30", "90s" or "4m". A bare number is refused unless it's 0, because a wrong guess at its
// unit would ruin a plate.
pub fn parse(typed: Str) -> Seconds {
  text = typed.trim().lower_ascii()
  if text.parse_digits(10) is some(bare) {
    if bare == 0 { return 0 }
    fail BadTime.no_unit(text)
  }

  (minutes, seconds) = minutes_and_seconds(text) else fail BadTime.unreadable(typed)
  total = minutes.checked_mul(60)?.checked_add(seconds) else fail BadTime.too_long(typed)
  Seconds.of(total) else fail BadTime.too_long(typed)
}

fn minutes_and_seconds(text: Str) -> (Int, Int)? {
  if text.strip_suffix("s") is some(digits) { return (0, try digits.parse_digits(10)) }
  if text.strip_suffix("m") is some(digits) { return (try digits.parse_digits(10), 0) }

  (minutes, some(digits)) = text.cut(':') else return none
  seconds = try digits.parse_digits(10)
  if digits.size != 2 or seconds >= 60 { return none }
  (try minutes.parse_digits(10), seconds)
}

// Minutes and seconds, as on a kitchen timer.
pub fn clock(seconds: Int) -> Text {
  require seconds >= 0

  "{seconds / 60}:{(seconds % 60).zero_pad(2)}"
}

// The same with its units, for paper, where 1:30 could be taken for an hour and a half.
pub fn in_words(seconds: Int) -> Text {
  require seconds >= 0

  if seconds < 60 { return "{seconds} s" }
  if seconds % 60 == 0 { "{seconds / 60} min" } else { "{seconds / 60} min {seconds % 60} s" }
}
