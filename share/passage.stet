// Words with formulas in them, such as a question's wording. A formula in braces is replaced by its
// value, and one in square brackets is written out with its numbers.
import scan { Scanner }
import unicode
import ./formula { Formula }
import ./fraction
import ./parser { Typo }
import ./template { Bound }
import ./typeset { Math, Notation }

pub type Part = words(Text) | value(Formula) | written(Formula)

// `formulas` are all that have to have a value for the passage to make sense.
pub data Passage { parts: List<Part> = [], formulas: List<Formula> = [] }

// A passage once its numbers are in.
pub type Piece = words(Text) | math(Math)

const openers = ascii_set("\{[")

pub fn parse(text: Str, names: [Text]) -> Passage fails Typo {
  var input = scan.new(text.trim()), passage = Passage {}
  while not input.is_at_end() {
    words = input.eat_until_one_of(openers)
    divides_by_next = ends_in_division(words)
    if not words.is_empty() { passage.parts.push(:words(words)) }

    if input.eat("\{") {
      inner = enclosed(edit input, "\{", "}", names)
      passage.formulas.push(if divides_by_next { reciprocal(inner) } else { inner })
      passage.parts.push(:value(inner))
    } else if divides_by_next {
      fail Typo.unchecked_division
    } else if input.eat("[") {
      inner = enclosed(edit input, "[", "]", names)
      passage.formulas.push(inner)
      passage.parts.push(:written(inner))
    }
  }

  passage
}

fn enclosed(edit input: Scanner, opener: Str, closer: Str, names: [Text]) -> Formula {
  inner = input.eat_until_text(closer)
  if not input.eat(closer) { fail Typo.unclosed(opener) }
  parser.parse_formula(inner, names)
}

fn reciprocal(divisor: Formula) -> Formula {
  :operation(:number(fraction.whole(1)), :over, divisor)
}

// A division sign among the words may come before a letter, as in km/h, or before a value in
// braces, which is then checked. Anything else could show a division by zero that no formula has.
fn ends_in_division(words: Str) -> Bool fails Typo {
  var is_dividing = false, has_bracket = false
  for char in words.chars {
    if char is '/' | '÷' | '\u{2044}' | '\u{2215}' {
      is_dividing = true
    } else if unicode.is_letter(char) {
      (is_dividing, has_bracket) = (false, false)
    } else if is_dividing and char == '(' {
      has_bracket = true
    } else if is_dividing and not char.is_space() {
      fail Typo.unchecked_division
    }
  }

  if has_bracket { fail Typo.unchecked_division }
  is_dividing
}

// A value that can't be worked out is shown as "?". Only a question that's held back has one.
pub fn Passage.fill(self, numbers: [Bound], notation: Notation) -> List<Piece> {
  List.filled_by(@parts.size, index => match @parts[index] {
    :words(text) => :words(text)
    :written(inner) => :math(typeset.written(inner, numbers, notation.language))
    :value(inner) => {
      value = formula.evaluate(inner, numbers) catch _ { return :math(:sign("?")) }
      shown = typeset.number(value, notation)
      :math(if @is_beside_a_sign(index) { shown.after_a_sign() } else { shown })
    }
  })
}

const signs: [Str] = ["+", "-", "−", "×", "÷", "/"]
const powers: [Str] = ["^", "²", "³"]

// A negative value there would be misread without brackets, as in 5 − −3 or −3².
fn Passage.is_beside_a_sign(self, index: Int) -> Bool {
  if @parts.get(index - 1) is some(:words(before))
      and signs.any(sign => before.trim().ends_with(sign)) {
    return true
  }

  @parts.get(index + 1) is some(:words(after)) and powers.any(power => after.starts_with(power))
}

pub fn plain(pieces: [Piece]) -> Text {
  var text = ""
  for piece in pieces {
    match piece {
      :words(words) => text.add(words)
      :math(math) => text.add(math.plain())
    }
  }

  text
}
