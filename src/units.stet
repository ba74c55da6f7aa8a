// The quantities that the plant is described in. They're exact decimals, so no sum is rounded.

pub type Amount = Decimal(2)

// Flows are in cubic metres an hour.
pub type Flow = Amount where 0 <= it <= 10_000_000

// The name of a bank or a pump, as it appears in a path.
pub type Name = Text
  where 1 <= it.size <= 40 and it.bytes.all(c => c.is_letter() or c.is_digit() or c == '-'),
    "must be 1 to 40 letters, digits or hyphens"

// A reading of a pump's hour meter, or a length of running time.
pub type Hours = Amount where 0 <= it <= 10_000_000

// How far the plant's clocks are ahead of UTC, all year.
pub const singapore_offset = 8h
