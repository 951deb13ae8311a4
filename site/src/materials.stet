import ./units { millionth_per_celsius }

pub const greatest_rate = 200 * millionth_per_celsius
pub type Rate = Int where 0 <= it <= greatest_rate

// These are typical handbook rates near room temperature, in tenths of a millionth per °C. A
// particular alloy can differ by several percent.
pub table Material | label: Str      | tenths: u16 | suits_micrometer: Bool {
  steel            | "carbon steel"  | 117         | false
  tool_steel       | "tool steel"    | 115         | true
  stainless        | "304 stainless" | 173         | false
  cast_iron        | "cast iron"     | 105         | true
  aluminum         | "aluminum"      | 236         | true
  brass            | "brass"         | 205         | false
  bronze           | "bronze"        | 180         | false
  titanium         | "titanium"      | 86          | false
  invar            | "Invar"         | 13          | true
  acetal           | "acetal"        | 1100        | false
}

pub fn Material.book_rate(self) -> Rate { Int(@tenths) * millionth_per_celsius / 10 }

// The rates that she has put in place of the book's. This is saved just as a Map would be, but Stet
// can't prove that a record with both a Map and a version reads back.
pub type OwnRates = List<(Material, Rate)>

pub fn Material.rate_in(self, rates: OwnRates) -> Rate {
  (_, rate) = rates.last_where(own => own.0 == self) else return @book_rate()
  rate
}

pub fn Material.put_rate(self, edit rates: OwnRates, rate: Rate) {
  claim @rate_in(rates) == rate
  claim every other: Material {
    other == self or other.rate_in(rates) == other.rate_in(old rates)
  }

  if rates.find_last_where(own => own.0 == self) is some(at) {
    rates[at] = (self, rate)
  } else {
    rates.push((self, rate))
  }
}
