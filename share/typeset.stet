// Numbers and formulas as they're shown, with stacked fractions and raised powers.
import ./formula { Comparison, Condition, Formula, Operator }
import ./fraction { Fraction }
import ./template { Bound, Language, NumberStyle }

pub type Math =
  | digits(Text)
  | sign(Text)
  | row(List<Math>)
  | stacked(top: Math, bottom: Math)
  | raised(base: Math, exponent: Math)

pub data Notation { language: Language, style: NumberStyle }

pub fn number(value: Fraction, notation: Notation) -> Math {
  if value.top >= 0 { return unsigned(value, notation) }
  :row([:sign("−"), unsigned(value.negated(), notation)])
}

fn unsigned(value: Fraction, notation: Notation) -> Math {
  if value.bottom == 1 { return digits("{value.top}", notation.language) }
  if notation.style is :decimal and value.thousandths() is some(count) {
    return digits(decimal(count), notation.language)
  }

  :stacked(digits("{value.top}", notation.language), digits("{value.bottom}", notation.language))
}

fn decimal(thousandths: Int) -> Text {
  (units, rest) = (thousandths / 1000, thousandths % 1000)
  if rest % 100 == 0 { return "{units}.{rest / 100}" }
  if rest % 10 == 0 { return "{units}.{(rest / 10).zero_pad(2)}" }
  "{units}.{rest.zero_pad(3)}"
}

const arabic_digits: [Str] = ["٠", "١", "٢", "٣", "٤", "٥", "٦", "٧", "٨", "٩"]

fn digits(ascii: Str, language: Language) -> Math {
  if language is :english { return :digits(ascii) }
  var text = ascii.replace(".", "٫")
  for digit, arabic in arabic_digits { text = text.replace("{digit}", arabic) }
  :digits(text)
}

// The formula with each blank's number in its place, and nothing worked out.
pub fn written(shown: Formula, numbers: [Bound], language: Language) -> Math {
  notation = Notation { language, style: :decimal }
  match shown {
    :number(value) => number(value, notation)
    :blank(place) => number(fraction.whole(numbers[place]), notation)
    :brackets(inner) => written(inner, numbers, language).in_brackets()
    :negative(inner) => :row([:sign("−"), written(inner, numbers, language).after_a_sign()])
    :operation(left, operator, right) => {
      combined(written(left, numbers, language), operator, written(right, numbers, language))
    }
  }
}

pub fn written_condition(shown: Condition, numbers: [Bound], language: Language) -> Math {
  (left, right) = (written(shown.left, numbers, language), written(shown.right, numbers, language))
  :row([left, :sign(comparison_sign(shown.comparison)), right])
}

table comparison_sign(comparison: Comparison) -> Str {
  :below    => " < "
  :at_most  => " ≤ "
  :equal    => " = "
  :unequal  => " ≠ "
  :at_least => " ≥ "
  :above    => " > "
}

fn combined(left: Math, operator: Operator, right: Math) -> Math {
  sign = match operator {
    :over => return :stacked(left.without_brackets(), right.without_brackets())
    :power => return :raised(left.after_a_sign(), right.without_brackets())
    :plus => " + "
    :minus => " − "
    :times => " × "
    :divide => " ÷ "
  }

  :row([left, :sign(sign), right.after_a_sign()])
}

// Something negative needs brackets after another sign, as in 5 − (−3), and under a power.
pub fn Math.after_a_sign(self) -> Math {
  if @starts_with_minus() { @in_brackets() } else { self }
}

fn Math.starts_with_minus(self) -> Bool {
  match self {
    :sign(text) => text == "−"
    :row([first, ..]) => first.starts_with_minus()
    else => false
  }
}

fn Math.in_brackets(self) -> Math { :row([:sign("("), self, :sign(")")]) }

fn Math.without_brackets(self) -> Math {
  if self is :row([:sign("("), inner, _]) { inner } else { self }
}

// The same on one line, as for a screen reader.
pub fn Math.plain(self) -> Text {
  match self {
    :digits(text) | :sign(text) => text
    :row(items) => items.map(item => item.plain()).join("")
    :stacked(top, bottom) => "{top.plain_operand()}/{bottom.plain_operand()}"
    :raised(base, exponent) => "{base.plain()}^{exponent.plain_operand()}"
  }
}

fn Math.plain_operand(self) -> Text {
  if self is :digits(text) { text } else { "({@plain()})" }
}
