expect ratio(6, -8) == Fraction { top: -3, bottom: 4 }
expect ratio(0, -5) == whole(0)
expect ratio(1, 0) fails Trouble.divides_by_zero

test "arithmetic is exact where floating point isn't" {
  expect ratio(1, 10).plus(ratio(2, 10)) == ratio(3, 10)
  expect ratio(1, 2).minus(ratio(2, 3)) == ratio(-1, 6)
  expect ratio(1, 49).times(whole(49)) == whole(1)
  expect ratio(3, 4).over(ratio(-9, 8)) == ratio(-2, 3)
  expect not ratio(999_999_998, 999_999_999).equals(ratio(999_999_997, 999_999_998))
}

test "a result may have nine digits above and below the line, once it's reduced" {
  expect whole(largest).times(ratio(2, largest)) == whole(2)
  expect whole(largest).plus(whole(1)) fails Trouble.too_large
  expect whole(-largest).minus(whole(1)) fails Trouble.too_large
  expect ratio(1, largest).over(whole(2)) fails Trouble.too_large
}

test "powers" {
  expect ratio(-2, 3).to_the(whole(3)) == ratio(-8, 27)
  expect ratio(-2, 3).to_the(whole(-2)) == ratio(9, 4)
  expect whole(7).to_the(whole(0)) == whole(1)
  expect whole(-1).to_the(whole(largest)) == whole(-1)
  expect whole(2).to_the(whole(29)) == whole(536_870_912)
  expect whole(2).to_the(whole(30)) fails Trouble.too_large
  expect whole(0).to_the(whole(-1)) fails Trouble.divides_by_zero
  expect whole(0).to_the(whole(0)) fails Trouble.bad_power
  expect whole(4).to_the(ratio(1, 2)) fails Trouble.bad_power
}

test "a ratio is in its lowest terms" (top: i16, bottom: i16) {
  if bottom == 0 { return }
  reduced = ratio(top, bottom)
  expect reduced.top.gcd(reduced.bottom) == 1
}

test "rounding agrees with long division, which looks at the next digit" (
  value: Fraction,
  places: Places,
) {
  var count = value.top.abs() / value.bottom, rest = value.top.abs() % value.bottom
  for _ in 0..places {
    (count, rest) = (10 * count + 10 * rest / value.bottom, 10 * rest % value.bottom)
  }

  if 10 * rest / value.bottom >= 5 { count += 1 }
  expect value.rounded(places) == if value.top < 0 { -count } else { count }
}

expect Fraction { top: 2, bottom: 4 }.equals(ratio(1, 2))
expect ratio(-1, 2).is_below(ratio(-1, 3)) and not ratio(1, 2).is_below(ratio(1, 2))
expect ratio(-5, 8).thousandths() == -625 and ratio(1, 16).thousandths() is none
