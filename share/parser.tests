import ./fraction { Fraction, Trouble, ratio, whole }

const blanks: List<Text> = ["a", "b", "zero", "س"]

// Here a is 2, b is -3 and س is 10.
fn value(text: Str) -> Fraction {
  formula.evaluate(parse_formula(text, blanks), [2, -3, 0, 10])
}

test "operations are done in the order that schools teach" {
  expect value("1 + a * 5") == whole(11)
  expect value("(1 + a) * 5") == whole(15)
  expect value("10 - 4 - 3") == whole(3)
  expect value("24 ÷ 4 × 2") == whole(12)
  expect value("24 / 4 / 2") == whole(3)
  expect value("2 ^ 3 ^ 2") == whole(512)
  expect value("-a ^ 2") == whole(-4)
  expect value("b ^ 2") == whole(9)
  expect value("a ^ -2") == ratio(1, 4)
  expect value("a ^ 3 / 4") == whole(2)
  expect value("a - -b") == whole(-1)
}

test "a slash makes a fraction, which ÷ divides as a whole" {
  expect value(each("1/2 ÷ 3/4", "1/2 : 3/4")) == ratio(2, 3)
}

test "decimals are exact" {
  expect value("0.1 + .2") == ratio(3, 10)
  expect value("1.125") == ratio(9, 8)
}

test "a formula can be typed in Arabic" { expect value("\u{200f}س × ١٢ − ٠٫٥") == ratio(239, 2) }

test "a division by zero is found wherever it is" {
  expect value(
    each("a / zero", "a ÷ (b + 3)", "zero * (1 / zero)", "zero ^ b", "(1/zero) ^ 0")
  ) fails Trouble.divides_by_zero
}

test "each typo is named" {
  expect value(" ") fails Typo.empty
  expect value("a +") fails Typo.unfinished
  expect value("a + * b") fails Typo.unexpected("*")
  expect value("a)") fails Typo.unexpected(")")
  expect value("(a + b") fails Typo.unclosed("(")
  expect value(each("2a", "a (b)", "(2 3)")) fails Typo.missing_operator
  expect value("a + ab") fails Typo.unknown_name("ab")
  expect value(each("1.2.3", ".", "0.0001", "1000000000", "9".repeat(40))) fails Typo.bad_number(_)
  expect value(each("(".repeat(500), "-".repeat(500), "a/".repeat(16) + "a")) fails Typo.too_complex
}

fn outcomes(text: Str) -> List<Bool> {
  parse_conditions(text, blanks).map(condition => condition.holds([2, -3, 0, 10]))
}

test "conditions compare exact values" {
  expect outcomes(" ").is_empty()
  expect outcomes("a < 2, a <= 2, a = 4/2, a != 2, a >= 2, a > 2")
    == [false, true, true, false, true, false]
  expect outcomes("b < a، b ≤ a، b = a، b ≠ a، b ≥ a، b > a")
    == [true, true, false, true, false, false]
  expect outcomes("a") fails Typo.unfinished
  expect outcomes("b < a < 5") fails Typo.unexpected("<")
}

table Key | text: Str {
  a       | "a"
  zero    | "0"
  nine    | "9"
  point   | "."
  minus   | "-"
  slash   | "/"
  power   | "^"
  open    | "("
  close   | ")"
}

test "nothing that's typed causes a panic" (keys: List<Key>, noise: Text) {
  for text in [keys.map(key => Text(key.text)).join(""), noise] {
    _ = value(text) catch _ {}
    _ = outcomes(text) catch _ {}
  }
}

// A formula as a generated tree, whose value the model works out in floating point.
type Tree =
  | leaf(u8)
  | sum(Tree, Tree)
  | difference(Tree, Tree)
  | product(Tree, Tree)
  | quotient(Tree, Tree)

fn written(tree: Tree) -> Text {
  match tree {
    :leaf(n) => "{n}"
    :sum(a, b) => "({written(a)} + {written(b)})"
    :difference(a, b) => "({written(a)} - {written(b)})"
    :product(a, b) => "({written(a)} * {written(b)})"
    :quotient(a, b) => "({written(a)} / {written(b)})"
  }
}

fn approximately(tree: Tree) -> F64 {
  match tree {
    :leaf(n) => F64(n)
    :sum(a, b) => approximately(a) + approximately(b)
    :difference(a, b) => approximately(a) - approximately(b)
    :product(a, b) => approximately(a) * approximately(b)
    :quotient(a, b) => approximately(a) / approximately(b)
  }
}

test "a formula's value matches a floating-point model" (tree: Tree) {
  exact = value(written(tree)) catch _ { return }
  expected = approximately(tree)
  expect (F64(exact.top) / F64(exact.bottom) - expected).abs() < 1e-6 * (1.0 + expected.abs())
}
