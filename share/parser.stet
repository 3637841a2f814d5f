// Reads the formulas that tutors type, on an English or an Arabic keyboard.
//
// From the tightest, the order is ^, a leading minus, /, then × and ÷, then + and −. A slash makes
// a fraction, so "a/b ÷ c/d" means what it does on paper.
import scan { Scanner }
import unicode
import ./formula { Comparison, Condition, Formula, Operator }
import ./fraction

pub type Typo =
  | empty
  | unfinished
  | unexpected(Text)
  | unclosed(Text)
  | missing_operator
  | unknown_name(Text)
  | bad_number(Text)
  | too_complex
  | unchecked_division

// No exercise needs more, and this keeps a saved question from being too deep to read back.
const max_levels = 16

// `names` are those of the blanks, in order.
pub fn parse_formula(text: Str, names: [Text]) -> Formula fails Typo {
  if text.is_blank() { fail Typo.empty }
  plain = with_plain_signs(text)
  var input = scan.new(plain)
  parsed = whole_formula(edit input, names)
  expect_end(edit input)
  parsed
}

// Reads comparisons that are separated by commas, such as "a < b, b != 0". There may be none.
pub fn parse_conditions(text: Str, names: [Text]) -> List<Condition> fails Typo {
  plain = with_plain_signs(text)
  var input = scan.new(plain), conditions = List<Condition>()
  while input.skip_to_token() is not none {
    left = whole_formula(edit input, names)
    comparison = eat_comparison(edit input) else fail surprise(edit input)
    conditions.push(Condition { left, comparison, right: whole_formula(edit input, names) })
    if not input.eat_token(",") { expect_end(edit input) }
  }

  conditions
}

// Reads what a sign just before `text` applies to. That's none if it isn't a formula.
pub fn first_operand(text: Str, names: [Text]) -> Formula? {
  plain = with_plain_signs(text)
  var input = scan.new(plain)
  operations(edit input, names, tightness(:power)) catch _ { return none }
}

// The same for a power just after `text`.
pub fn last_operand(text: Str, names: [Text]) -> Formula? {
  plain = Text(with_plain_signs(text).trim())
  if not plain.ends_with(")") {
    (_, word) =
      unicode.split_suffix_where(plain, it => unicode.is_letter(it) or it.is_digit() or it == '.')
    return first_operand(word, names)
  }

  var depth = 0
  for at, byte in reverse plain.bytes {
    if byte == ')' { depth += 1 }
    if byte == '(' { depth -= 1 }
    if depth == 0 { return first_operand(plain[at..], names) }
  }

  none
}

pub fn is_name(text: Str) -> Bool { not text.is_empty() and text.chars.all(unicode.is_letter) }

// Spells each digit and sign in ASCII, and drops the direction marks that come with pasted Arabic.
fn with_plain_signs(text: Str) -> Text {
  var plain = ""
  for char in text.chars {
    match char {
      '٠'..='٩' => plain.add("{u32(char) - u32('٠')}")
      '٫' => plain.add(".")
      '،' => plain.add(",")
      '×' => plain.add("*")
      '÷' => plain.add(":")
      '−' | '–' => plain.add("-")
      '≤' => plain.add("<=")
      '≥' => plain.add(">=")
      '≠' => plain.add("!=")
      '\u{a0}' => plain.add(" ")
      '\u{200e}' | '\u{200f}' | '\u{61c}' => {}
      else => plain.push_char(char)
    }
  }

  plain
}

fn whole_formula(edit input: Scanner, names: [Text]) -> Formula fails Typo {
  parsed = operations(edit input, names, 0) catch TooDeep(_) { fail Typo.too_complex }
  if levels(parsed) > max_levels { fail Typo.too_complex }
  parsed
}

fn levels(parsed: Formula) -> Int {
  match parsed {
    :number(_) | :blank(_) => 1
    :brackets(inner) | :negative(inner) => 1 + levels(inner)
    :operation(left, _, right) => 1 + max(levels(left), levels(right))
  }
}

table operator_for(sign: u8) -> Operator? {
  '+'  => :plus
  '-'  => :minus
  '*'  => :times
  ':'  => :divide
  '/'  => :over
  '^'  => :power
  else => none
}

table tightness(operator: Operator) -> Int {
  :plus or :minus   => 1
  :times or :divide => 2
  :over             => 3
  :power            => 4
}

// Reads on for as long as the operators are at least as tight as `least`.
fn operations(edit input: Scanner, names: [Text], least: Int) -> Formula fails Typo | TooDeep {
  max_depth 64

  var left = operand(edit input, names)
  while input.skip_to_token() is some(sign) and operator_for(sign) is some(operator) {
    if tightness(operator) < least { break }
    _ = input.next()

    // Powers group from the right, and the rest from the left.
    tighter = if operator is :power { tightness(operator) } else { tightness(operator) + 1 }
    left = :operation(left, operator, operations(edit input, names, tighter))
  }

  left
}

fn operand(edit input: Scanner, names: [Text]) -> Formula fails Typo | TooDeep {
  if input.eat_token("-") {
    return :negative(operations(edit input, names, tightness(:power)))
  }

  if input.eat_token("(") {
    inner = operations(edit input, names, 0)
    if input.eat_token(")") { return :brackets(inner) }
    expect_end(edit input)
    fail Typo.unclosed("(")
  }

  digits = input.eat_word(number_signs)
  if not digits.is_empty() {
    return :number(number(digits) else fail Typo.bad_number(digits))
  }

  name = input.eat_chars_while(unicode.is_letter)
  if name.is_empty() { fail surprise(edit input) }
  :blank(names.find_where(known => known == name) else fail Typo.unknown_name(name))
}

const number_signs = ascii_set("0123456789.")

// A number has up to nine digits, of which up to three follow the point.
fn number(text: Str) -> fraction.Fraction? {
  (units, after_point) = text.cut('.')
  decimals = after_point else ""
  if decimals.size > 3 { return none }
  top = try fraction.Top.of(try "{units}{decimals}".to_int())
  fraction.ratio(top, Int(10).pow(decimals.size)) catch _ { return none }
}

fn eat_comparison(edit input: Scanner) -> Comparison? {
  if input.eat_token("<=") { return :at_most }
  if input.eat_token(">=") { return :at_least }
  if input.eat_token("!=") { return :unequal }
  if input.eat_token("<") { return :below }
  if input.eat_token(">") { return :above }
  if input.eat_token("=") { return :equal }
  none
}

// "2a" isn't read as a product, since people disagree on what "1/2a" would then mean.
fn expect_end(edit input: Scanner) fails Typo {
  _ = input.skip_to_token()
  next = input.peek() else return
  if unicode.is_letter(next) or next.is_digit() or next == '(' { fail Typo.missing_operator }
  fail surprise(edit input)
}

fn surprise(edit input: Scanner) -> Typo {
  _ = input.skip_to_token()
  if input.peek() is some(next) { :unexpected("{next}") } else { :unfinished }
}
