// The ready-made percentages.

import crosstab { decimal_percent, percent }
import ./sales { Usd }

test percent {
  2, 3      => "66.7%"
  1, 16     => "6.3%"  // A half goes away from zero, whatever the signs are.
  -1, 16    => "-6.3%"
  1, -16    => "-6.3%"
  -1, -16   => "6.3%"
  -1, 2000  => "-0.1%"
  -1, 2001  => "0.0%"
  0, -5     => "0.0%"
  12_345, 1 => "1234500.0%"
  5, 0      => "n/a"
  0, 0      => "n/a"
}

test "the largest numbers neither overflow nor lose a digit" {
  expect percent(Int.max_value(), 1) == "922337203685477580700.0%"
  expect percent(Int.min_value(), -1) == "922337203685477580800.0%"
  expect percent(Int.max_value(), Int.min_value()) == "-100.0%"

  // A float would take both of these for exactly 6.25%.
  expect percent(1 << 58, 1 << 62) == "6.3%"
  expect percent((1 << 58) - 1, 1 << 62) == "6.2%"
}

type Fine = Decimal(18)

test "a decimal's places make no difference" {
  expect decimal_percent(Usd.units(-1), Usd.units(16)) == "-6.3%"
  expect decimal_percent(Fine(2), Fine(3)) == "66.7%"
}

type Tenths = Decimal(1)

test "a percentage reads as a decimal of one place does" (figure: i32, base: i32) {
  share = Tenths.from_ratio(Int(figure) * 100, base, :half_up)
  expect percent(figure, base) == (share.map(number => "{number}%") else "n/a")
}
