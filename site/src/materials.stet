import ./units { millionth_per_celsius }

pub const greatest_rate = 200 * millionth_per_celsius
pub type Rate = Int where 0 <= it <= greatest_rate

// These are typical handbook rates near room temperature, in tenths of a millionth per °C. A
// particular alloy can differ by several percent.
pub table Material | label: Str      | tenths: u16 | suits_micrometer: Bool {
  steel            | "carbon steel"  | 117         | false
  tool_steel       | "tool steel"    | 115         | true
  stainless        | "304 stainless" | 173         | false
  cast_iron        | "cast iron"     | 105         | true
  aluminum         | "aluminum"      | 236         | true
  brass            | "brass"         | 205         | false
  bronze           | "bronze"        | 180         | false
  titanium         | "titanium"      | 86          | false
  invar            | "Invar"         | 13          | true
  acetal           | "acetal"        | 1100        | false
}

pub fn Material.book_rate(self) -> Rate { Int(@tenths) * millionth_per_celsius / 10 }
