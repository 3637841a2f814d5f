// Finds the powers and divisions that a tutor types among the words, such as `{a}^{b}` or `{a}⁻¹`.
// No formula works these out, but a student sees them, so they mustn't divide by zero either.
import scan
import unicode
import ./exact { Exact }
import ./formula { Formula }
import ./fraction { Trouble }
import ./parser
import ./template { Bound }

// A division counts as its divisor to the power −1.
pub data Power { base: Formula, exponent: Formula }

// A power that's only shown may be a root, or very large. So only a base of zero is a trouble.
pub spec fn Power.runs_into(self, trouble: Trouble, numbers: [Bound]) -> Bool {
  formula.meaning(@base, numbers)?.top == 0
    and formula.meaning(@exponent, numbers) is some(n)
    and match trouble {
      :divides_by_zero => exact.order(n, Exact { top: 0, bottom: 1 }) < 0
      :bad_power => n.top == 0
      :too_large => false
    }
}

pub spec fn Power.is_harmless(self, numbers: [Bound]) -> Bool {
  opaque
  if formula.evaluate(@base, numbers) returns _ and formula.evaluate(@exponent, numbers) returns _ {
    every trouble: Trouble { not @runs_into(trouble, numbers) }
  }
}

pub fn Power.check(self, numbers: [Bound]) fails Trouble {
  claim if succeeds { @is_harmless(numbers) }
  claim if fails trouble { @runs_into(trouble, numbers) }

  // Its base and its exponent may be roots or very large too, as in `({a}^{b})^{c}`.
  base = formula.evaluate(@base, numbers) catch _ { return }
  if base.top != 0 { return }
  exponent = formula.evaluate(@exponent, numbers) catch _ { return }
  if exponent.top < 0 { fail Trouble.divides_by_zero }
  if exponent.top == 0 { fail Trouble.bad_power }
}

// This leaves out those that have a word or an unknown in them, such as km/h or (x + 1)^−1.
pub fn powers_in(text: Str, names: [Text]) -> List<Power> {
  line = Line(text, names)
  var powers = List<Power>()
  for at in line.powers {
    base = parser.last_operand(line.text[..at], names) else continue
    exponent = parser.first_operand(line.text[at + 1..], names) else continue
    powers.push(Power { base, exponent })
  }

  for at in line.divisions {
    divisor = parser.first_operand(line.text[at + 1..], names) else continue
    powers.push(Power { base: divisor, exponent: :number(fraction.whole(-1)) })
  }

  powers
}

// A text that's spelled as one long formula, with the positions of the signs among its words.
type Line { text: Text = "", powers: List<Size> = [], divisions: List<Size> = [] }

fn Line.new(text: Str, names: [Text]) -> Line {
  var line = Line {}, input = scan.new(text)
  while input.next() is some(char) {
    if char is '{' | '[' {
      inner = input.eat_until(if char == '{' { '}' } else { ']' })
      _ = input.next()
      line.add_formula(inner, char == '[' and is_longer(inner, names), input.peek())
    } else if is_superscript(char) {
      exponent: Text = "^({char}{input.eat_chars_while(is_superscript)})"
      for small in exponent.chars { line.add_typed(full_size(small)) }
    } else {
      line.add_typed(char)
    }
  }

  line
}

// What's shown has brackets wherever they'd matter, so this can always have them. A digit or a
// bracket that touches a longer formula multiplies it, as in 2[a + b].
fn Line.add_formula(edit self, inner: Str, is_long: Bool, next: Char?) {
  if is_long and @text.bytes.last() is some('0'..='9' | ')') { @text.add("*") }
  @text.add("({inner})")
  if is_long and next is some(char) and (char == '(' or unicode.is_digit(char)) { @text.add("*") }
}

fn Line.add_typed(edit self, char: Char) {
  if char == '^' {
    @powers.push(@text.size)
    @text.add("^")
  } else if is_division(char) {
    @divisions.push(@text.size)
    @text.add(if char is '÷' | '➗' { ":" } else { "/" })
  } else if is_times(char) {
    @text.add("*")
  } else if unicode.digit_value(char) is some(digit) {
    @text.add("{digit}")
  } else if not is_filler(char) {
    // A letter here isn't a blank's name, so it becomes a sign that no formula has.
    @text.push_char(if unicode.is_letter(char) { '?' } else { char })
  }
}

pub fn is_times(char: Char) -> Bool { char is '×' | '*' | '·' | '⋅' }

pub fn is_division(char: Char) -> Bool {
  char is '/' | '÷' | '➗' | '\u{2044}' | '\u{2215}' | '\u{29f8}' | '\u{ff0f}'
}

fn is_longer(text: Str, names: [Text]) -> Bool {
  parsed = parser.parse_formula(text, names) catch _ { return false }
  parsed.shape() is not :number
}

const superscripts: [Char] = [
  '⁰', '¹', '²', '³', '⁴', '⁵', '⁶', '⁷', '⁸', '⁹', '⁺', '⁻', '⁽', '⁾', 'ⁿ', 'ˣ',
]

pub fn is_superscript(char: Char) -> Bool { superscripts.has(char) }

fn full_size(char: Char) -> Char {
  if superscripts.find(char) is some(index) { Char("0123456789+-()nx"[index]) } else { char }
}

pub fn starts_with_power(words: Str) -> Bool {
  scan.new(words).peek() is some(first) and (first == '^' or is_superscript(first))
}

pub fn without_gaps(words: Str) -> Text { unicode.split_where(words, is_gap).join("") }

pub fn is_gap(char: Char) -> Bool { char.is_space() or is_filler(char) }

// What's between two values. Unless it's wide, they touch.
pub type Gap = blank | point | wide

// A line break keeps two values apart, and so does a full stop that has a space beside it.
pub fn gap(words: Str) -> Gap {
  var points = 0, has_space = false
  for char in words.chars {
    if char is '.' | '٫' {
      points += 1
    } else if char.is_space() and char != '\n' {
      has_space = true
    } else if not unicode.is_default_ignorable(char) {
      return :wide
    }
  }

  if points == 0 { :blank } else if points == 1 and not has_space { :point } else { :wide }
}

// These don't show, or only stretch a line of Arabic.
pub fn is_filler(char: Char) -> Bool { unicode.is_default_ignorable(char) or char == 'ـ' }
