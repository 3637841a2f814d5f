// Says whether a formula in square brackets needs round ones to keep its meaning, given the words
// on each side of it.
import unicode
import ./formula { Shape }
import ./prose
import ./typeset { Math }

// What's typed beside a formula, from the loosest hold on it to the tightest.
type Neighbor =
  | loose   // Words, punctuation, = or +
  | term    // A sign that takes a whole product, as in 9 − 2 × 1
  | factor  // Something that multiplies with no sign, or a slash
  | digit   // A factor that a digit would run into
  | power   // A sign that takes only one number

pub fn needs_brackets(shape: Shape, shown: Math, before: Str, after: Str) -> Bool {
  // Digits beside a single number or a fraction may be meant as a part of it, as in 2[a/b].
  if shape is :number and not shown.starts_with_minus() { return false }
  is_split_by_before(shape, shown, ending_of(before))
    or is_split_by_after(shape, shown, start_of(after))
}

fn is_split_by_before(shape: Shape, shown: Math, before: Neighbor) -> Bool {
  match before {
    :loose => false
    :term => shape is :sum
    :factor => shape is :sum or shown.starts_with_minus()
    :digit => shape is :sum or not shown.starts_with_bracket()
    :power => shape is :sum | :quotient | :product
  }
}

fn is_split_by_after(shape: Shape, shown: Math, after: Neighbor) -> Bool {
  match after {
    :loose => false
    :term => shape is :sum
    :factor => shape is :sum | :quotient
    :digit => shape is :sum | :quotient or (shape is :product and shown.ends_with_digits())
    :power => shape is :sum | :quotient | :product | :negative
  }
}

fn ending_of(words: Str) -> Neighbor {
  // A plus or a minus in between changes nothing, as in 2^−[a*b].
  (unsigned, _) = unicode.split_suffix_where(words, it => prose.is_gap(it) or is_plus_or_minus(it))
  if unsigned.chars.next_back() is some(sign) and (sign is '^' | '√' or prose.is_division(sign)) {
    return :power
  }

  sign = unicode.trim_where(words, prose.is_gap).chars.next_back() else return :loose
  if prose.is_times(sign) or (is_plus_or_minus(sign) and sign != '+') { return :term }

  var touching = unicode.trim_where(words, prose.is_filler)
  last = touching.next_back() else return :loose
  if last == ')' or prose.is_superscript(last) { return :factor }
  if unicode.is_letter(last) or is_numeral(last, touching.next_back()) { :digit } else { :loose }
}

fn start_of(words: Str) -> Neighbor {
  spaced = unicode.trim_where(words, prose.is_gap)
  if prose.starts_with_power(spaced) { return :power }
  sign = spaced.chars.next() else return :loose
  if prose.is_times(sign) or sign is '÷' | '➗' { return :term }
  if prose.is_division(sign) or sign is '%' | '٪' | '°' | '√' { return :factor }

  var touching = unicode.trim_where(words, prose.is_filler)
  first = touching.next_char() else return :loose
  if is_numeral(first, touching.next_char()) { return :digit }
  if unicode.is_letter(first) or first == '(' { :factor } else { :loose }
}

fn is_plus_or_minus(char: Char) -> Bool { char is '+' | '-' | '−' | '–' | '±' | '∓' }

// A digit, a fraction such as ½, or a point that has a digit beyond it.
fn is_numeral(nearest: Char, beyond: Char?) -> Bool {
  if nearest is '.' | '٫' { return beyond is some(char) and unicode.is_digit(char) }
  unicode.is_digit(nearest) or nearest is '¼'..='¾' | '⅐'..='⅞'
}
