// Words with formulas in them, such as a question's wording. A formula in braces is replaced by its
// value, and one in square brackets is written out with its numbers.
import scan { Scanner }
import unicode
import ./formula { Formula, Shape }
import ./fraction { Trouble }
import ./grouping
import ./numeral
import ./parser { Typo }
import ./signs
import ./spacing { Gap }
import ./template { Bound, Language }
import ./typeset { Math, Notation }

// A divisor is a value that the words before it divide by, as in `{a} ÷ {b}`.
pub type Part = words(Text) | value(Formula) | divisor(Formula) | written(Formula)

// These same parts are checked and shown.
pub type Passage { pub readonly parts: List<Part> }
  claim every index, part in @parts {
    if part is :words(words) and awaits_divisor(words) {
      @parts.get(index + 1) is some(:divisor(_))
    }
  }

pub const empty = Passage { parts: [] }

// Whether the words end in / or ÷, apart from any spaces.
spec fn awaits_divisor(words: Str) -> Bool {
  utf8_chars(words).filter(char => char != ' ').last() is some(last)
    and (last == '/' or last == '÷')
}

// A passage once its numbers are in.
pub type Piece = words(Text) | math(Math)

const openers = ascii_set("\{[")

pub fn parse(text: Str, names: [Text]) -> Passage fails Typo {
  var input = scan.new(text.trim()), parts = List<Part>()
  while not input.is_at_end() {
    words = input.eat_until_one_of(openers)
    divides_by_next = ends_in_division(words)
    if not words.is_empty() { parts.push(:words(words)) }

    if input.eat("\{") {
      inner = enclosed(edit input, "\{", "}", names)
      parts.push(if divides_by_next { :divisor(inner) } else { :value(inner) })
    } else if divides_by_next {
      fail Typo.unchecked_division
    } else if input.eat("[") {
      parts.push(:written(enclosed(edit input, "[", "]", names)))
    }
  }

  Passage { parts }
}

fn enclosed(edit input: Scanner, opener: Str, closer: Str, names: [Text]) -> Formula {
  inner = input.eat_until_text(closer)
  if not input.eat(closer) { fail Typo.unclosed(opener) }
  parser.parse_formula(inner, names)
}

// A strict division sign may come before a letter, as in km/h, or before a value in braces, which
// is then checked. Anything else could show a division by zero that no formula has.
fn ends_in_division(words: Str) -> Bool fails Typo {
  claim if succeeds and awaits_divisor(words) { result }

  var is_dividing = false, has_bracket = false
  for char in words.chars {
    if signs.sign_for(char)?.is_strict == true {
      is_dividing = true
    } else if unicode.is_letter(char) {
      (is_dividing, has_bracket) = (false, false)
    } else if is_dividing and char == '(' {
      has_bracket = true
    } else if is_dividing and not char.is_space() {
      fail Typo.unchecked_division
    }
  }

  if has_bracket { fail Typo.unchecked_division }
  is_dividing
}

// Every formula that's shown has a value on paper, and the words never divide by zero.
pub spec fn Passage.is_defined(self, numbers: [Bound]) -> Bool {
  opaque
  every part in @parts { part.is_defined(numbers) }
}

spec fn Part.is_defined(self, numbers: [Bound]) -> Bool {
  match self {
    :words(_) => true
    :value(inner) | :written(inner) | :divisor(inner) => formula.evaluate(inner, numbers) returns _
      and formula.meaning(inner, numbers) is some(x)
      and not (self is :divisor(_) and x.top == 0)
  }
}

pub spec fn Passage.runs_into(self, trouble: Trouble, numbers: [Bound]) -> Bool {
  opaque
  any part in @parts { part.runs_into(trouble, numbers) }
}

spec fn Part.runs_into(self, trouble: Trouble, numbers: [Bound]) -> Bool {
  match self {
    :words(_) => false
    :value(inner) | :written(inner) => formula.runs_into(trouble, inner, numbers)
    :divisor(inner) => formula.runs_into(trouble, inner, numbers)
      or (trouble is :divides_by_zero and formula.meaning(inner, numbers)?.top == 0)
  }
}

pub fn Passage.check(self, numbers: [Bound]) fails Trouble {
  claim succeeds == @is_defined(numbers)
  claim if fails trouble { @runs_into(trouble, numbers) }

  for part in @parts {
    match part {
      :words(_) => {}
      :value(inner) | :written(inner) => _ = formula.evaluate(inner, numbers)
      :divisor(inner) => if formula.evaluate(inner, numbers).top == 0 {
        fail Trouble.divides_by_zero
      }
    }
  }
}

// Whether a value in braces is 0, or a blank in square brackets is. Typed digits don't count.
pub spec fn Passage.has_zero_filled_in(self, numbers: [Bound]) -> Bool {
  opaque
  any part in @parts {
    match part {
      :words(_) => false
      :value(inner) | :divisor(inner) => formula.meaning(inner, numbers)?.top == 0
      :written(inner) => any place in inner.blanks() { numbers.get(place) == 0 }
    }
  }
}

pub fn Passage.shows_zero(self, numbers: [Bound]) -> Bool {
  proved require @is_defined(numbers)
  claim result == @has_zero_filled_in(numbers)

  @parts.any(part => match part {
    :words(_) => false
    :value(inner) | :divisor(inner) => (formula.evaluate(inner, numbers) catch _ { never }).top == 0
    :written(inner) => inner.has_zero_blank(numbers)
  })
}

// The words are the tutor's, and each value reads as what its formula comes to for these numbers.
pub spec fn Passage.is_shown_as(
  self,
  pieces: [Piece],
  numbers: [Bound],
  language: Language,
) -> Bool {
  pieces.size == @parts.size
    and every index, part in @parts { part.is_shown_as(pieces[index], numbers, language) }
}

spec fn Part.is_shown_as(self, piece: Piece, numbers: [Bound], language: Language) -> Bool {
  match self {
    :words(text) => piece == :words(text)
    :written(inner) => if typeset.written(inner, numbers, language) returns sum {
      piece == :math(sum) or piece == :math(sum.in_brackets())
    }
    :value(inner) | :divisor(inner) => piece is :math(shown)
      and formula.meaning(inner, numbers) is some(x)
      and numeral.reads_as(shown, x)
  }
}

// This stands for a value that can't be worked out. Only a question that's held back has one.
const unknown = Math.sign("?")

pub fn Passage.fill(self, numbers: [Bound], notation: Notation) -> List<Piece> {
  claim if @is_defined(numbers) { @is_shown_as(result, numbers, notation.language) }

  List.filled_by(@parts.size, index => @piece(index, numbers, notation))
}

fn Passage.piece(self, index: Size, numbers: [Bound], notation: Notation) -> Piece {
  require index < @parts.size
  claim if @parts[index].is_defined(numbers) {
    @parts[index].is_shown_as(result, numbers, notation.language)
  }

  match @parts[index] {
    :words(text) => :words(text)
    :written(inner) => {
      sum = typeset.written(inner, numbers, notation.language)
      :math(@grouped(index, inner.shape(), sum))
    }
    :value(inner) | :divisor(inner) => {
      value = formula.evaluate(inner, numbers) catch _ { return :math(unknown) }
      shown = typeset.number(value, notation)
      proof numeral.has_one_reading(
        shown,
        value.exactly(),
        formula.meaning(inner, numbers) else never,
      )
      :math(@grouped(index, :value, shown))
    }
  }
}

fn Passage.grouped(self, index: Size, shape: Shape, shown: Math) -> Math {
  claim result == shown or result == shown.in_brackets()

  if grouping.needs_brackets(shape, shown, @words_at(index - 1), @words_at(index + 1)) {
    return shown.in_brackets()
  }

  shown
}

fn Passage.words_at(self, index: Int) -> Str {
  if @parts.get(index) is some(:words(words)) { words } else { "" }
}

// Whether any two values in what's shown run together.
pub spec fn has_run(pieces: [Piece]) -> Bool {
  opaque
  any at in 0..pieces.size { has_run_at(pieces, at) }
}

spec fn has_run_at(pieces: [Piece], at: Int) -> Bool {
  match (pieces.get(at), pieces.get(at + 1), pieces.get(at + 2)) {
    (some(:math(left)), some(:math(right)), _) => is_run(left, :blank, right)
    (some(:math(left)), some(:words(words)), some(:math(right))) =>
      is_run(left, spacing.gap(words), right)
    else => false
  }
}

pub fn Passage.runs_together(self, numbers: [Bound], notation: Notation) -> Bool {
  claim if @fill(numbers, notation) returns shown { result == has_run(shown) }

  for at in 0..@parts.size {
    if @runs_together_at(at, numbers, notation) { return true }
  }

  false
}

// This only writes out the values that touch, and most passages have none.
fn Passage.runs_together_at(self, at: Size, numbers: [Bound], notation: Notation) -> Bool {
  require at < @parts.size
  claim if @fill(numbers, notation) returns shown { result == has_run_at(shown, at) }

  if @parts[at] is :words(_) { return false }
  (gap, next) = match @parts.get(at + 1) {
    some(:words(words)) => (spacing.gap(words), at + 2)
    else => (Gap.blank, at + 1)
  }

  gap is not :wide
    and next < @parts.size
    and @piece(at, numbers, notation) is :math(left)
    and @piece(next, numbers, notation) is :math(right)
    and is_run(left, gap, right)
}

fn is_run(left: Math, gap: Gap, right: Math) -> Bool {
  left != unknown and right != unknown and match gap {
    :blank => not typeset.is_mixed_number(left, right)
    :point => true
    :wide => false
  }
}

pub fn plain(pieces: [Piece]) -> Text {
  var text = ""
  for piece in pieces {
    match piece {
      :words(words) => text.add(words)
      :math(math) => text.add(math.plain())
    }
  }

  text
}

// Two passages have the same layout just when they're drawn the same.
pub fn layout(pieces: [Piece]) -> Text {
  var text = ""
  for piece in pieces {
    match piece {
      :words(words) => text.add(words)
      :math(math) => math.lay_out(edit text)
    }
  }

  text
}
