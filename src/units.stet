// The names and amounts that come in from the fleet office, with their ranges.

// Amounts are exact hundredths of a liter, so that totals add up with no rounding.
pub type Liters = Decimal(2)

// What one tank can hold.
pub type Volume = Liters where 0 <= it <= 100_000

// A sensor's reading, in millimeters or in whatever unit its tank's table uses.
pub type Height = Int where 0 <= it <= 65_535

// In km/h.
pub type Speed = Int where 0 <= it <= 250

// Liters per hour, or per 100 km.
pub type Rate = Liters where 0 <= it <= 500

// The name of a truck or a tank, or a receipt's number.
pub type Name = Text where is_name(it)

const name_bytes = ascii_set_where(c => c is 'a'..='z' | 'A'..='Z' | '0'..='9' | '-' | '_')

fn is_name(text: Str) -> Bool {
  1 <= text.size <= 32 and text.bytes.all(byte => name_bytes.has(byte))
}
