// Heights of raised lines. They're exact, so that 0.3 in a file equals 0.3 on the command line.

pub type Millimeters = Decimal(6)
pub type Height = Millimeters where it > 0

// The height that a line loses while it's on show. It may be more than the line has.
pub type Wear = Millimeters where it >= 0

// Reads a height exactly as it's written, and returns none if that would take rounding.
pub fn read_exact(text: Str) -> Height? { Height.of(try Millimeters.read(text)) }

// Reads a height to the nearest nanometer, since software that runs trials often writes more
// places.
pub fn read_rounded(text: Str) -> Height? {
  Height.of(try Millimeters.from_float(try text.to_float(), :half_even))
}

pub fn with_unit(height: Millimeters) -> Text { "{height.text().without_trailing_zeros()} mm" }

expect read_exact("0.25") == 0.25
expect read_exact(each("", "0", "-1", "0.1234567", "0.3mm", "nan")) is none
expect read_rounded("0.30000000000000004") == read_exact("0.3")
expect read_rounded(each("", "0", "-1", "1e-9", "1e300", "inf", "nan", "0,3")) is none
expect with_unit(0.25) == "0.25 mm"
expect with_unit(10) == "10 mm"
