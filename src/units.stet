// Amounts of data and speeds, and how people write them. A GB is 1,000 MB, as providers count.

// A petabyte. It keeps the arithmetic in range, and is far beyond any home's download or line.
const largest = 1_000_000_000_000_000

// A number of bytes.
pub type Amount = Int where 0 <= it <= largest

// Bytes per second.
pub type Speed = Int where 0 <= it <= largest

// The speed of a line or a source that works.
pub type Capacity = Int where 1 <= it <= largest

const prefixes = [
  ("T", 1_000_000_000_000),
  ("G", 1_000_000_000),
  ("M", 1_000_000),
  ("k", 1_000),
  ("", 1),
]

// Reads text such as "4.7 GB" or "700MiB".
pub fn parse_amount(text: Str) -> Amount? {
  (number, unit) = split_number(text)
  scaled(number, try multiplier(try unit.lower_ascii().strip_suffix("b")), 1)
}

// Reads text such as "6 MB/s", "50 Mbit/s" or "50 Mbps". People write "mb/s" for both bits and
// bytes, and a wrong guess would be out by eight times, so that's refused.
pub fn parse_speed(text: Str) -> Capacity? {
  (number, unit) = split_number(text)
  if (unit.strip_suffix("B/s") else unit.strip_suffix("Bps")) is some(prefix) {
    return Capacity.of(try scaled(number, try multiplier(prefix), 1))
  }

  lower = unit.lower_ascii()
  prefix =
    try (lower.strip_suffix("bit/s") else lower.strip_suffix("bit") else lower.strip_suffix("bps"))
  Capacity.of(try scaled(number, try multiplier(prefix), 8))
}

fn split_number(text: Str) -> (Str, Str) {
  trimmed = text.trim()
  end = trimmed.skip(0, ascii_set("0123456789."))
  (trimmed[..end], trimmed[end..].trim())
}

fn multiplier(prefix: Str) -> Int? {
  match prefix.lower_ascii() {
    "ki" => 1 << 10
    "mi" => 1 << 20
    "gi" => 1 << 30
    "ti" => 1 << 40
    else => prefixes.first_where(((name, _)) => name.equals_no_case_ascii(prefix))?.1
  }
}

// Returns `number` times `unit`, divided by `divisor`, to the nearest byte.
fn scaled(number: Str, unit: Int, divisor: Int) -> Amount? {
  (whole, after_point) = number.cut('.')
  fraction = after_point else ""
  digits = try "{whole}{fraction}".to_int()
  denominator = try (try 10.checked_pow(fraction.size)).checked_mul(divisor)
  Amount.of(try digits.mul_div(unit, denominator, :half_up))
}

// Rounds down to about three digits, as in "4.7 GB" or "212 GB".
pub fn amount_text(bytes: Int) -> Text {
  (prefix, unit) = unit_for(bytes)
  whole = bytes / unit
  tenths = bytes % unit * 10 / unit
  if whole >= 100 or tenths == 0 { "{whole} {prefix}B" } else { "{whole}.{tenths} {prefix}B" }
}

pub fn speed_text(speed: Int) -> Text { "{amount_text(speed)}/s" }

// Keeps every digit, so that a form which is opened and accepted changes nothing.
pub fn exact_amount_text(bytes: Amount) -> Text {
  (prefix, unit) = unit_for(bytes)
  var fraction = (bytes % unit).zero_pad("{unit}".size - 1)
  while fraction.ends_with("0") { _ = fraction.pop() }
  if fraction.is_empty() {
    "{bytes / unit} {prefix}B"
  } else {
    "{bytes / unit}.{fraction} {prefix}B"
  }
}

fn unit_for(bytes: Int) -> (Str, Int) {
  prefixes.first_where(((_, unit)) => unit <= bytes) else ("", 1)
}
