const blanks: List<Text> = ["a", "b", "zero"]
const values: [Bound] = [6, -4, 0]

fn filled(text: Str) -> Text {
  plain(parse(text, blanks).fill(values, Notation { language: :english, style: :fraction }))
}

fn work_out(text: Str) { parse(text, blanks).check(values) }

test "braces give a value, and square brackets the working" {
  expect filled(`So [a / b] is {a / b}.`) == "So 6/(−4) is −3/2."
  expect filled(`Solve {b}x + {b} = {a}`) == "Solve −4x + (−4) = 6"
  expect filled(`It's {a / zero}`) == "It's ?"
  expect filled(`{b}² and {a}²`) == "(−4)² and 6²"
  expect filled("") == ""
}

test "a negative number or a fraction gets brackets under any power" {
  expect filled(`{b}⁴`) == "(−4)⁴"
  expect filled(`[b]²`) == "(−4)²"
  expect filled(`{a/4}²`) == "(3/2)²"
}

// How a tutor may type a power among the words, and how a formula has it.
table Typed | text: Str            | formula: Str {
  nothing   | ""                   | ""
  caret     | "^2"                 | "^2"
  spaced    | " \u{a0}\u{200f}^ 4" | "^4"
  square    | "²"                  | "^2"
  fourth    | "⁴"                  | "^4"
  zeroth    | "⁰"                  | "^0"
  inverse   | "⁻²"                 | "^-2"
}

fn value_of(text: Str) -> fraction.Fraction? {
  parsed = parser.parse_formula(text, blanks)
  formula.evaluate(parsed, values) catch _ { return none }
}

test "a number still reads as one number, whatever signs are typed around it" {
  for before in ["", "4 − ", "4 * ", "4 ÷ ", "4/", "4^", "4 ^ −"] {
    for number in [`{a}`, `{b}`, `{a/4}`, `{a/b}`, "[a]", "[b]", "[a/b]", "[b^2]"] {
      for power in Typed.all {
        // These are refused, and a power of a power is read in two ways.
        if number.starts_with("[") and before is "4 ÷ " | "4/" { continue }
        if before.has('^') and power is not :nothing { continue }

        shown = filled("{before}{number}{power.text}")
        seen = shown.strip_suffix(power.text) else panic("the words are kept")
        meant: Text = "{before}({number[1..number.size - 1]})"
        expect (shown, value_of("{seen}{power.formula}"))
          == (shown, value_of("{meant}{power.formula}"))
      }
    }
  }
}

test "a typo in a passage is named" {
  expect filled(`What is {a?`) fails Typo.unclosed("\{")
  expect filled(`What is [a + b}?`) fails Typo.unclosed("[")
  expect filled(`What is {c}?`) fails Typo.unknown_name("c")
}

test "a division by zero that's only shown is still found" {
  expect work_out(each(`[a / zero]`, `{a}/{zero}`, `x ÷ {a - 6}`)) fails Trouble.divides_by_zero
  work_out(`{zero}/{a} at {zero} km/h, {zero} and/or 1/(x + {zero})`)
}

test "a division among the words that couldn't be checked is refused" {
  text = each(`5/0`, `{a} ÷ ٠`, `{a} / ({a} - 6)`, `{a} ÷ -{zero}`, `{a} ÷ [zero + 1]`)
  expect filled(text) fails Typo.unchecked_division
}

const keys: [Str] = ["", " ", "\u{a0}", "\u{200f}", "(", "-", "0", `{zero}`, `[zero]`, `{a}`]

test "no three keys after a division sign can show a division by zero" {
  sign = each("/", "÷", "\u{2044}", "\u{2215}")
  for first in keys {
    for second in keys {
      for third in keys {
        text = "5{sign}{first}{second}{third}"
        work_out(text) catch _ { continue }
        digits = filled(text).bytes.filter(byte => byte.is_digit())
        expect digits.starts_with("56")
      }
    }
  }
}

// ## Grouping

fn with_9_2_1(text: Str) -> Text {
  notation = Notation { language: :english, style: :fraction }
  plain(parse(text, ["a", "b", "c"]).fill([9, 2, 1], notation))
}

test with_9_2_1 {
  `{a} − [b+c]`      => "9 − (2 + 1)"
  `{a} − ([b+c])`    => "9 − (2 + 1)"
  `[b+c] ÷ {a}`      => "(2 + 1) ÷ 9"
  `{a} * [b+c]`      => "9 * (2 + 1)"
  `[b+c]²`           => "(2 + 1)²"
  `[b*c]²`           => "(2 × 1)²"
  `2[b+c]`           => "2(2 + 1)"
  `[b+c]x`           => "(2 + 1)x"
  `{a} * {-b}`       => "9 * (−2)"
  `{a} · {-b}`       => "9 · (−2)"
  `{a} + [b-c]`      => "9 + 2 − 1"
  `[b+c] − {a}`      => "2 + 1 − 9"
  `{a} − [b*c]`      => "9 − 2 × 1"
  `[b+c] = {b+c}`    => "2 + 1 = 3"

  "√[b*c], [b+c]°"   => "√(2 × 1), (2 + 1)°"
  "1.[b+c], [b*c].5" => "1.(2 + 1), (2 × 1).5"
  "½[b*c], x²[b+c]"  => "½(2 × 1), x²(2 + 1)"
  "x[b*c], [b*c]x"   => "x(2 × 1), 2 × 1x"
  "2[b^2], [b^2]2"   => "2(2^2), 2^22"
  "2[-b], 9 − [-b]"  => "2(−2), 9 − (−2)"
  "2[b], 2[c/b]"     => "22, 21/2"
  "Is 2 [b+c] x?"    => "Is 2 2 + 1 x?"
}

test "signs that look alike don't all bracket a negative number, though they do a sum" {
  for (typed, shown) in [
    (`{a} + [-b+c]`, "9 + −2 + 1"),
    (`{a} + [-b]`, "9 + (−2)"),
    (`{a} ⋅ {-b}`, "9 ⋅ −2"),  // This dot is U+22C5.
    (`{a} ⋅ [b+c]`, "9 ⋅ (2 + 1)"),
    (`{a} – {-b}`, "9 – −2"),  // This is an en dash.
    (`{a} – [b+c]`, "9 – (2 + 1)"),
    (`{a} ± {-b}`, "9 ± −2"),
    (`{a} ± [b+c]`, "9 ± (2 + 1)"),
    (`{a} ➗ {-b}`, "9 ➗ −2"),
    (`{a} ÷ {-b}`, "9 ÷ (−2)"),
  ] {
    expect with_9_2_1(typed) == shown
  }
}

test "only some signs bracket a negative number that follows them, and fewer a fraction" {
  for sign in "+-−×*·÷/^–±∓⋅➗\u{2044}\u{2215}\u{29f8}\u{ff0f}√%٪°".chars {
    expect (sign, with_9_2_1("{sign}\{-b}").has('(')) == (sign, "+-−×*·÷/^".contains("{sign}"))
    expect (sign, with_9_2_1("{sign}\{c/b}").has('(')) == (sign, sign is '/' | '^')
  }
}

test "a typed number may follow ➗, but not ÷" {
  expect with_9_2_1(`{a} ➗ 3`) == "9 ➗ 3"
  expect with_9_2_1(`{a} ÷ 3`) fails Typo.unchecked_division
}

// What a tutor may type beside a formula, and how a student reads it. A factor that touches binds
// as tightly as a slash does, and `joins` is for a digit, which may run into another.
table Before | text: Str    | formula: Str | joins: Bool {
  nothing    | ""           | ""           | false
  words      | "Work out: " | ""           | false
  equals     | "x = "       | ""           | false
  plus       | "4 + "       | "4+"         | false
  minus      | "4 − "       | "4-"         | false
  hyphen     | "4-\u{200f}" | "4-"         | false
  dash       | "4 – "       | "4-"         | false
  either     | "4 ± "       | "4-"         | false
  times      | "4 × "       | "4*"         | false
  star       | "4*"         | "4*"         | false
  dot        | "4\u{a0}· "  | "4*"         | false
  divide     | "4 ➗ "      | "4:"         | false
  by_minus   | "4 ➗ −"     | "4:-"        | false
  caret      | "2^"         | "2^"         | false
  to_minus   | "2 ^ −"      | "2^-"        | false
  bracket    | "(4)"        | "4*"         | false
  digit      | "4"          | "4*"         | true
  arabic     | "٤\u{61c}"   | "4*"         | true
}

table After | text: Str   | formula: Str | joins: Bool {
  nothing   | ""          | ""           | false
  words     | " cm."      | ""           | false
  stop      | ". Why?"    | ""           | false
  plus      | " + 5"      | "+5"         | false
  minus     | "−5"        | "-5"         | false
  times     | " × 5"      | "*5"         | false
  star      | " * 5"      | "*5"         | false
  dot       | "·5"        | "*5"         | false
  divide    | ` ÷ {5}`    | ":5"         | false
  slash     | ` / {5}`    | "/5"         | false
  caret     | " ^ 2"      | "^2"         | false
  square    | "²"         | "^2"         | false
  percent   | "%"         | "/100"       | false
  letter    | "x"         | "/0.2"       | false
  arabic    | "\u{200f}س" | "/0.2"       | false
  bracket   | "(5)"       | "/0.2"       | false
  digit     | "5"         | "/0.2"       | true
}

fn reading(before: Before, shown: Math, after: After) -> fraction.Fraction? {
  (drawn, text) = (layout([:math(shown)]), shown.plain())
  opening = match drawn.chars.next() {
    some('{') if before.joins => "4+"  // A mixed number
    some('−') if before.joins or before is :bracket => "4"
    some('0'..='9') if before.joins => "4"
    else => before.formula
  }

  closing = if after.joins and drawn[drawn.size - 1].is_digit() { "5" } else { after.formula }
  value_of("{opening}{text}{closing}")
}

const longer_formulas: [Str] = [
  "a+b", "a-b", "a*b", "a:b", "a*b+1", "7-a:b", "a*b:3", "a:b*3", "(a+b)*3", "3*(a+b)", "(a+b):2",
  "a/b*3", "3*b^2", "-(a+b)", "-b^2", "-a*b", "(a+b)",
]

test "a longer formula gets brackets just where it would be misread without them" {
  (before, a) = (each(Before.all), each(6, -6))
  notation = Notation { language: :english, style: :fraction }
  for after in After.all {
    // A power of a power is read in two ways.
    if before.formula.has('^') and after.formula.has('^') { continue }

    for typed in longer_formulas {
      text: Text = "{before.text}[{typed}]{after.text}"
      pieces = parse(text, blanks).fill([a, 2, 0], notation)
      bare = typeset.written(parser.parse_formula(typed, blanks), [a, 2, 0], :english)
      is_misread = reading(before, bare, after) != reading(before, bare.in_brackets(), after)
      expect (text, pieces.first_where(it => it is :math(_)))
        == (text, :math(if is_misread { bare.in_brackets() } else { bare }))
    }
  }
}

// A published template is filled in again for each round, so a panic here would stop its students.
test "no words beside a formula cause a panic" (before: Text, after: Text) {
  _ = filled("{before}[a*b]{after}") catch _ { return }
}
