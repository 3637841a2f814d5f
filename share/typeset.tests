import ./fraction { ratio }
import ./parser

fn shown(top: i16, bottom: i16, style: NumberStyle, language: Language = :english) -> Text {
  number(ratio(top, bottom), Notation { language, style }).plain()
}

test "a number is written in the exercise's style, and never rounded" {
  expect shown(-6, 8, :fraction) == "−3/4" and shown(8, 4, :fraction) == "2"
  expect shown(25, 2, :decimal) == "12.5" and shown(-21, 20, :decimal) == "−1.05"
  expect shown(1, 125, :decimal) == "0.008" and shown(1, 3, :decimal) == "1/3"
  expect shown(1809, 2, :decimal, :arabic) == "٩٠٤٫٥"
}

fn to_places(top: Int, bottom: Int, places: Places, language: Language = :english) -> Text {
  rounded(ratio(top, bottom), places, language).plain()
}

test to_places {
  // A half goes away from zero.
  1, 8, 2            => "0.13"
  -1, 8, 2           => "−0.13"
  201, 200, 2        => "1.01"
  1999, 200, 2       => "10.00"
  5, 2, 0            => "3"
  -5, 2, 0           => "−3"

  // It's rounded once, so 0.445… isn't 0.45 on its way to 0.5.
  49, 110, 3         => "0.445"
  49, 110, 2         => "0.45"
  49, 110, 1         => "0.4"
  49, 110, 0         => "0"

  // Every place is shown, and zero has no minus sign.
  5, 2, 2            => "2.50"
  7, 1, 3            => "7.000"
  1, 125, 3          => "0.008"
  -1, 400, 2         => "0.00"
  -1, 200, 2         => "−0.01"
  -1, 3, 0           => "0"

  -999_999_998, 3, 3 => "−333333332.667"
  999_999_999, 1, 3  => "999999999.000"
  1, 999_999_999, 3  => "0.000"
}

expect to_places(10, 3, 2, :arabic) == "٣٫٣٣" and to_places(-30, 1, 2, :arabic) == "−٣٠٫٠٠"

// Here a is 2 and b is -3.
fn filled(text: Str) -> Text {
  written(parser.parse_formula(text, ["a", "b"]), [2, -3], :english).plain()
}

test "a negative number gets brackets where it needs them" {
  expect filled("b + a") == "−3 + 2"
  expect filled("a - b") == "2 − (−3)"
  expect filled("-b") == "−(−3)"
  expect filled("b ^ a") == "(−3)^2"
  expect filled("a * (b + 0.5)") == "2 × (−3 + 0.5)"
}

test "a fraction's line takes the place of its brackets" {
  stacked = written(parser.parse_formula("(1)/(2)", []), [], :english)
  expect stacked == :stacked(:digits("1"), :digits("2"))
  expect filled("(a + 1)/b ÷ 1/a") == "(2 + 1)/(−3) ÷ 1/2"
}

test "what's shown has the same value as the formula that it came from" {
  (first, second) = (each("+", "-", "*", ":", "/", "^"), each("+", "-", "*", ":", "/", "^"))
  for text in ["b {first} a {second} b", "-b {first} (b {second} a)", "(a {first} b) {second} -a"] {
    expected = formula.evaluate(parser.parse_formula(text, ["a", "b"]), [2, -3]) catch _ {
      continue
    }

    expect formula.evaluate(parser.parse_formula(filled(text), []), []) == expected
  }
}

test "a condition is written out with its numbers" {
  sign = each("<", "≤", "=", "≠", "≥", ">")
  condition = parser.parse_conditions("a {sign} 1", ["a"])[0]
  expect written_condition(condition, [2], :english).plain() == "2 {sign} 1"
}
