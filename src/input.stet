// What the readers of the clerk's files share: how to read a number, and how to refuse one.

// Something in a file that the clerk has to correct.
pub data Mistake { line: Int?, message: Text }

Mistake is Shown {
  fn text(self) -> Text {
    if @line is some(line) { "line {line}: {@message}" } else { @message }
  }
}

// The ranges take in everything on earth. They're here to catch slips, such as a grid that's in
// degrees or a height of -9999, and to keep the arithmetic finite.
pub table Quantity | low: F64 | high: F64 {
  coordinate       | -1e8     | 1e8
  cell_size        | 0.1      | 10_000.0
  ground_height    | -1000.0  | 10_000.0
  height           | 0.01     | 1000.0
  growth           | 0.0      | 10.0
}

// Reads a number of meters. `label` is what a message calls it.
pub fn meters(text: Str, quantity: Quantity, label: Str, line: Int) -> F64 {
  if text.to_float() is some(number) and quantity.low <= number <= quantity.high { return number }
  fail Mistake {
    line,
    message: "{label} must be a number of meters from {quantity.low} to {quantity.high}, not \"{text}\"",
  }
}
