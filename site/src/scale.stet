// Lays a range of values along an axis of a figure.
pub data Scale { from: F64, to: F64, start: F64, end: F64 }

pub fn Scale.at(self, value: F64) -> F64 {
  @start + (value - @from) / (@to - @from) * (@end - @start)
}

// The least of 1, 2, 5, 10, 20 and so on, times `unit`, that cuts `span` into at most `count`
// parts.
pub fn round_step(span: Int, count: Int, unit: Int) -> Int {
  var decade = unit
  loop {
    for factor in [1, 2, 5] {
      if factor * decade * count >= span { return factor * decade }
    }

    decade *= 10
  }
}

pub fn multiples(step: Int, from: Int, to: Int) -> List<Int> {
  var found = List<Int>()
  for index in from.ceil_div(step)..=to.floor_div(step) { found.push(index * step) }
  found
}

expect Scale { from: 10.0, to: 20.0, start: 300.0, end: 100.0 }.at(12.5) == 250.0
expect [0, 40, 41, 81, 201].map(span => round_step(span, 4, 10)) == [10, 10, 20, 50, 100]
expect multiples(5, -7, 10) == [-5, 0, 5, 10]
