// Says whether a value or a formula needs round brackets to keep its meaning, given the words on
// each side of it, as in 5 − (−3), (−3)² or 9 − (2 + 1).
import unicode
import ./formula { Shape }
import ./signs { Brackets }
import ./spacing
import ./typeset { Math }

// How what's typed beside a formula holds it, from the loosest to the tightest.
type Hold =
  | loose   // Words, punctuation, = or +
  | term    // A sign that takes a whole product, as in 9 − 2 × 1
  | factor  // Something that multiplies with no sign, or a slash
  | digit   // A factor that a digit would run into
  | power   // A sign that takes only one number

// What the words before a formula end in.
data Ending { hold: Hold, brackets: Brackets = :no_numbers }

pub fn needs_brackets(shape: Shape, shown: Math, before: Str, after: Str) -> Bool {
  // Digits never need them, and most values are digits.
  if shown is :digits(_) { return false }
  is_split_by_before(shape, shown, ending_of(before))
    or is_split_by_after(shape, shown, start_of(after))
}

fn is_split_by_before(shape: Shape, shown: Math, before: Ending) -> Bool {
  Ending { hold, brackets } = before
  is_negative = shown.starts_with_minus()
  sign_brackets_it = brackets is :all_but_digits or (brackets is :negatives and is_negative)
  runs_into_a_digit = hold is :digit and not shown.starts_with_bracket()
  looks_subtracted = is_negative and hold is :factor | :digit
  match shape {
    :bracketed => false
    :value => sign_brackets_it
    // A digit before a number or a fraction may be meant as a part of it, as in 2[a/b].
    :number => sign_brackets_it or looks_subtracted
    :power => sign_brackets_it or runs_into_a_digit
    :negative => looks_subtracted
    :product | :quotient => looks_subtracted or runs_into_a_digit or hold is :power
    :sum => hold is not :loose
  }
}

fn is_split_by_after(shape: Shape, shown: Math, hold: Hold) -> Bool {
  match shape {
    :bracketed => false
    :value | :number | :power | :negative => hold is :power
    :product => hold is :power or (hold is :digit and shown.ends_with_digits())
    :quotient => hold is :factor | :digit | :power
    :sum => hold is not :loose
  }
}

fn ending_of(words: Str) -> Ending {
  var earlier = unicode.trim_where(words, spacing.is_gap)
  last = earlier.next_back() else return Ending { hold: :loose }
  sign = signs.sign_for(last) else return Ending { hold: touching_end(words) }
  hold: Hold = match sign.kind {
    :plus | :minus if is_after_a_tight_sign(earlier) => :power
    :plus | :suffix => :loose
    :minus | :times => :term
    :divide | :slash | :caret | :root => :power
  }

  // The minus of 8^−(2/3) is a part of the power, so it brackets what the ^ would.
  is_exponent = last is '-' | '−' and unicode.trim_where(earlier, spacing.is_gap).ends_with("^")
  Ending { hold, brackets: if is_exponent { :all_but_digits } else { sign.brackets } }
}

// A plus or a minus after such a sign doesn't loosen its hold, as in 2^−[a*b].
fn is_after_a_tight_sign(words: Str) -> Bool {
  (unsigned, _) = unicode.split_suffix_where(words, char => {
    spacing.is_gap(char) or signs.kind_of(char) is some(:plus | :minus)
  })

  unsigned.chars.next_back() is some(last)
    and signs.kind_of(last) is some(:divide | :slash | :caret | :root)
}

fn start_of(words: Str) -> Hold {
  first = unicode.trim_where(words, spacing.is_gap).chars.next() else return :loose
  if signs.is_superscript(first) { return :power }
  kind = signs.kind_of(first) else return touching_start(words)
  match kind {
    :plus | :minus => :loose
    :times | :divide => :term
    :slash | :root | :suffix => :factor
    :caret => :power
  }
}

// What isn't a sign only holds a formula that it touches.
fn touching_end(words: Str) -> Hold {
  var touching = unicode.trim_where(words, spacing.is_filler)
  last = touching.next_back() else return :loose
  if last == ')' or signs.is_superscript(last) { return :factor }
  if unicode.is_letter(last) or is_numeral(last, touching.next_back()) { :digit } else { :loose }
}

fn touching_start(words: Str) -> Hold {
  var touching = unicode.trim_where(words, spacing.is_filler)
  first = touching.next_char() else return :loose
  if is_numeral(first, touching.next_char()) { return :digit }
  if unicode.is_letter(first) or first == '(' { :factor } else { :loose }
}

// A digit, a fraction such as ½, or a point that has a digit beyond it.
fn is_numeral(nearest: Char, beyond: Char?) -> Bool {
  if nearest is '.' | '٫' { return beyond is some(char) and unicode.is_digit(char) }
  unicode.is_digit(nearest) or nearest is '¼'..='¾' | '⅐'..='⅞'
}
