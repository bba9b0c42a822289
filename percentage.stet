// Writes one number as a percentage of another.

pub fn text(figure: Int, base: Int) -> Text {
  tenths = tenths_of_percent(figure, base) else return "n/a"
  sign = if tenths < 0 { "-" } else { "" }
  "{sign}{tenths.abs() / 10}.{tenths.abs() % 10}%"
}

// An i128 has room for the answer, whatever the two numbers are.
fn tenths_of_percent(figure: Int, base: Int) -> i128? {
  (i128(figure) * 1000).div_round(base, :half_up)
}
