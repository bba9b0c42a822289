// Writes one number as a percentage of another.

pub fn text(figure: Int, base: Int) -> Text {
  claim (result == "n/a") == (base == 0)
  claim result != "-0.0%"

  tenths = tenths_of_percent(figure, base) else return "n/a"
  sign = if tenths < 0 { "-" } else { "" }
  "{sign}{tenths.abs() / 10}.{tenths.abs() % 10}%"
}

// An i128 has room for the answer, whatever the two numbers are.
fn tenths_of_percent(figure: Int, base: Int) -> i128? {
  claim (result is none) == (base == 0)

  // It's off by less than half a tenth, or else by just a half, on the side away from zero.
  claim if result is some(tenths) {
    error = (tenths * base - figure * 1000).abs()
    2 * error < base.abs()
      or (2 * error == base.abs() and (tenths * base).abs() > (figure * 1000).abs())
  }

  (i128(figure) * 1000).div_round(base, :half_up)
}
