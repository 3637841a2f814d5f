// Numbers and formulas as they're shown, with stacked fractions and raised powers.
import ./exact { Exact }
import ./formula { Comparison, Condition, Formula, Operator }
import ./fraction { Fraction, Places }
import ./numeral
import ./template { Bound, Language, NumberStyle }

pub type Math =
  | digits(Text)
  | sign(Text)
  | row(List<Math>)
  | stacked(top: Math, bottom: Math)
  | raised(base: Math, exponent: Math)

pub data Notation { language: Language, style: NumberStyle }

pub fn number(value: Fraction, notation: Notation) -> Math {
  claim numeral.reads_as(result, value.exactly())

  if value.top >= 0 { return unsigned(value, notation) }
  :row([:sign("−"), unsigned(value.negated(), notation)])
}

fn unsigned(value: Fraction, notation: Notation) -> Math {
  proved require value.top >= 0
  claim numeral.reads_as(result, value.exactly())

  if value.bottom == 1 { return digits("{value.top}", notation.language) }
  if notation.style.has_decimals and value.thousandths() is some(count) {
    return digits(decimal(count), notation.language)
  }

  :stacked(digits("{value.top}", notation.language), digits("{value.bottom}", notation.language))
}

// A choice is the only number that's ever rounded.
pub fn choice(value: Fraction, notation: Notation) -> Math {
  claim numeral.reads_as_choice(result, value.exactly(), notation.style.places)

  places = notation.style.places else return number(value, notation)
  rounded(value, places, notation.language)
}

// This always shows all of its places, as in 2.50.
fn rounded(value: Fraction, places: Places, language: Language) -> Math {
  claim numeral.reads_as_rounded(result, value.exactly(), places)

  count = value.rounded(places)
  shown = digits(with_places(count.abs(), places), language)
  if count < 0 { :row([:sign("−"), shown]) } else { shown }
}

// `count` is in units of the last place.
fn with_places(count: Int, places: Places) -> Text {
  proved require count >= 0
  claim numeral.is_in_ascii(result)
  claim numeral.decimal(result) == Exact { top: count, bottom: fraction.scale_of(places) }

  if places == 0 { return "{count}" }
  scale = fraction.scale_of(places)
  with_point(count / scale, count % scale, places)
}

fn decimal(thousandths: Int) -> Text {
  proved require thousandths >= 0
  claim numeral.is_in_ascii(result)
  claim numeral.decimal(result) is some(x)
    and exact.same(x, Exact { top: thousandths, bottom: 1000 })

  (units, rest) = (thousandths / 1000, thousandths % 1000)
  if rest % 100 == 0 { return with_point(units, rest / 100, 1) }
  if rest % 10 == 0 { return with_point(units, rest / 10, 2) }
  with_point(units, rest, 3)
}

fn with_point(units: Int, rest: Int, places: Int) -> Text {
  spec scale = Int(10).power(max(places, 0))
  proved require units >= 0 and 1 <= places <= 3 and 0 <= rest < scale
  claim numeral.is_in_ascii(result)
  claim numeral.decimal(result) == Exact { top: units * scale + rest, bottom: scale }

  "{units}.{rest.zero_pad(places)}"
}

const arabic_digits: [Str] = ["٠", "١", "٢", "٣", "٤", "٥", "٦", "٧", "٨", "٩"]

fn digits(ascii: Str, language: Language) -> Math {
  proved require numeral.is_in_ascii(ascii)
  claim result is :digits(text) and numeral.in_ascii(text) == ascii

  if language is :english { return :digits(ascii) }
  var arabic = ""
  for byte in ascii.bytes {
    arabic.add(if byte == '.' { "٫" } else { arabic_digits[byte - '0'] })
  }

  :digits(arabic)
}

// The formula with each blank's number in its place, and nothing worked out.
pub fn written(shown: Formula, numbers: [Bound], language: Language) -> Math {
  notation = Notation { language, style: :decimal }
  match shown {
    :number(value) => number(value, notation)
    :blank(place) => number(fraction.whole(numbers[place]), notation)
    :brackets(inner) => written(inner, numbers, language).in_brackets()
    :negative(inner) => :row([:sign("−"), written(inner, numbers, language).after_a_sign()])
    :operation(left, operator, right) => {
      combined(written(left, numbers, language), operator, written(right, numbers, language))
    }
  }
}

pub fn written_condition(shown: Condition, numbers: [Bound], language: Language) -> Math {
  (left, right) = (written(shown.left, numbers, language), written(shown.right, numbers, language))
  :row([left, :sign(comparison_sign(shown.comparison)), right])
}

table comparison_sign(comparison: Comparison) -> Str {
  :below    => " < "
  :at_most  => " ≤ "
  :equal    => " = "
  :unequal  => " ≠ "
  :at_least => " ≥ "
  :above    => " > "
}

fn combined(left: Math, operator: Operator, right: Math) -> Math {
  sign = match operator {
    :over => return :stacked(left.without_brackets(), right.without_brackets())
    :power => return :raised(left.after_a_sign(), right.without_brackets())
    :plus => " + "
    :minus => " − "
    :times => " × "
    :divide => " ÷ "
  }

  :row([left, :sign(sign), right.after_a_sign()])
}

// Something negative needs brackets after another sign, as in 5 − (−3), and under a power.
pub fn Math.after_a_sign(self) -> Math {
  if @starts_with_minus() { @in_brackets() } else { self }
}

pub fn Math.starts_with_minus(self) -> Bool { @starts_with("−") }
pub fn Math.starts_with_bracket(self) -> Bool { @starts_with("(") }

fn Math.starts_with(self, sign: Str) -> Bool {
  match self {
    :sign(text) => text == sign
    :row([first, ..]) | :raised(first, _) => first.starts_with(sign)
    else => false
  }
}

// A fraction's digits or an exponent's don't count, since they're off the line.
pub fn Math.ends_with_digits(self) -> Bool {
  match self {
    :digits(_) => true
    :row([.., last]) => last.ends_with_digits()
    else => false
  }
}

// Whether these are a whole number, which may be negative, and a stacked fraction with no minus
// sign.
pub fn is_mixed_number(units: Math, rest: Math) -> Bool {
  (units is :digits(text) | :row([:sign("−"), :digits(text)]))
    and not text.chars.any(char => char is '.' | '٫')
    and rest is :stacked(_, _)
    and not rest.plain().contains("−")
}

pub fn Math.in_brackets(self) -> Math { :row([:sign("("), self, :sign(")")]) }

fn Math.without_brackets(self) -> Math {
  if self is :row([:sign("("), inner, _]) { inner } else { self }
}

// The same on one line, as for a screen reader.
pub fn Math.plain(self) -> Text {
  match self {
    :digits(text) | :sign(text) => text
    :row(items) => items.map(item => item.plain()).join("")
    :stacked(top, bottom) => "{top.plain_operand()}/{bottom.plain_operand()}"
    :raised(base, exponent) => "{base.plain()}^{exponent.plain_operand()}"
  }
}

fn Math.plain_operand(self) -> Text {
  if self is :digits(text) { text } else { "({@plain()})" }
}

// Adds what's drawn, with each part that's off the line in braces, which no words can have.
pub fn Math.lay_out(self, edit text: Text) {
  match self {
    :digits(shown) | :sign(shown) => text.add(shown)
    :row(items) => for item in items { item.lay_out(edit text) }
    :stacked(top, bottom) => {
      top.lay_out_at("top", edit text)
      bottom.lay_out_at("bottom", edit text)
    }
    :raised(base, exponent) => {
      base.lay_out(edit text)
      exponent.lay_out_at("raised", edit text)
    }
  }
}

fn Math.lay_out_at(self, level: Str, edit text: Text) {
  text.add("\{{level} ")
  @lay_out(edit text)
  text.add("}")
}
