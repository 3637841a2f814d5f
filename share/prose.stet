// Finds the powers and divisions that a tutor types among the words, such as `{a}^{b}` or `{a}⁻¹`.
// No formula works these out, but a student sees them, so they mustn't divide by zero either.
import scan
import unicode
import ./exact { Exact }
import ./formula { Formula }
import ./fraction { Trouble }
import ./parser
import ./signs
import ./spacing
import ./template { Bound }

// A division counts as its divisor to the power −1.
pub data Power { base: Formula, exponent: Formula }

// A power that's only shown may be a root, or very large. So only a base of zero is a trouble.
pub spec fn Power.runs_into(self, trouble: Trouble, numbers: [Bound]) -> Bool {
  formula.meaning(@base, numbers)?.top == 0
    and formula.meaning(@exponent, numbers) is some(n)
    and match trouble {
      :divides_by_zero => exact.order(n, Exact { top: 0, bottom: 1 }) < 0
      :bad_power => n.top == 0
      :too_large => false
    }
}

pub spec fn Power.is_harmless(self, numbers: [Bound]) -> Bool {
  opaque
  if formula.evaluate(@base, numbers) returns _ and formula.evaluate(@exponent, numbers) returns _ {
    every trouble: Trouble { not @runs_into(trouble, numbers) }
  }
}

pub fn Power.check(self, numbers: [Bound]) fails Trouble {
  claim if succeeds { @is_harmless(numbers) }
  claim if fails trouble { @runs_into(trouble, numbers) }

  // Its base and its exponent may be roots or very large too, as in `({a}^{b})^{c}`.
  base = formula.evaluate(@base, numbers) catch _ { return }
  if base.top != 0 { return }
  exponent = formula.evaluate(@exponent, numbers) catch _ { return }
  if exponent.top < 0 { fail Trouble.divides_by_zero }
  if exponent.top == 0 { fail Trouble.bad_power }
}

// This leaves out those that have a word or an unknown in them, such as km/h or (x + 1)^−1.
pub fn powers_in(text: Str, names: [Text]) -> List<Power> {
  line = Line(text, names)
  var powers = List<Power>()
  for at in line.powers {
    base = parser.last_operand(line.text[..at], names) else continue
    exponent = parser.first_operand(line.text[at + 1..], names) else continue
    powers.push(Power { base, exponent })
  }

  for at in line.divisions {
    divisor = parser.first_operand(line.text[at + 1..], names) else continue
    powers.push(Power { base: divisor, exponent: :number(fraction.whole(-1)) })
  }

  powers
}

// A text that's spelled as one long formula, with the positions of the signs among its words.
type Line { text: Text = "", powers: List<Size> = [], divisions: List<Size> = [] }

fn Line.new(text: Str, names: [Text]) -> Line {
  var line = Line {}, input = scan.new(text)
  while input.next() is some(char) {
    if char is '{' | '[' {
      inner = input.eat_until(if char == '{' { '}' } else { ']' })
      _ = input.next()
      line.add_formula(inner, char == '[' and is_longer(inner, names), input.peek())
    } else if signs.is_superscript(char) {
      exponent: Text = "^({char}{input.eat_chars_while(signs.is_superscript)})"
      for small in exponent.chars { line.add_typed(signs.full_size(small)) }
    } else {
      line.add_typed(char)
    }
  }

  line
}

// What's shown has brackets wherever they'd matter, so this can always have them. A digit or a
// bracket that touches a longer formula multiplies it, as in 2[a + b].
fn Line.add_formula(edit self, inner: Str, is_long: Bool, next: Char?) {
  if is_long and @text.bytes.last() is some('0'..='9' | ')') { @text.add("*") }
  @text.add("({inner})")
  if is_long and next is some(char) and (char == '(' or unicode.is_digit(char)) { @text.add("*") }
}

fn Line.add_typed(edit self, char: Char) {
  kind = signs.kind_of(char)
  if kind == :caret {
    @powers.push(@text.size)
    @text.add("^")
  } else if kind is some(:divide | :slash) {
    @divisions.push(@text.size)
    @text.add(if kind == :divide { ":" } else { "/" })
  } else if kind == :times {
    @text.add("*")
  } else if unicode.digit_value(char) is some(digit) {
    @text.add("{digit}")
  } else if not spacing.is_filler(char) {
    // A letter here isn't a blank's name, so it becomes a sign that no formula has.
    @text.push_char(if unicode.is_letter(char) { '?' } else { char })
  }
}

fn is_longer(text: Str, names: [Text]) -> Bool {
  parsed = parser.parse_formula(text, names) catch _ { return false }
  parsed.shape() is not :number
}
