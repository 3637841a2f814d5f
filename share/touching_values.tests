// Which questions are held back for showing two values that run together.
import ./checker { Flaw, usable_set }
import ./examples { mistake }
import ./fraction { ratio, whole }
import ./helpers { flaw_for, flaws, in_each_passage, mixed_numbers, small }
import ./template { Language, NumberStyle, Template }

test "2 and 4/4 isn't published as 21" {
  wording = each(mixed_numbers.wording, `Write {a} {b/4} as a fraction.`)
  source = Template { ..mixed_numbers, wording }
  expect flaws(source) == [none, none, none, :run_together(:wording)]
  expect usable_set(source).map(it => it.choices[0]) == [ratio(9, 4), ratio(5, 2), ratio(11, 4)]
  expect usable_set(Template { ..source, wording: `Write {a}[b/4] as a fraction.` }).size == 4
}

const dividing_by_decimals = small(
  `What is 6 ÷ {a}.{b}?`,
  a: (0, 1),
  b: (5, 5),
  answer: "6 ÷ (a + b/10)",
  style: :decimal,
  allows_zero: true,
)

test "6 ÷ 0.5 isn't said to divide by zero" {
  expect flaws(dividing_by_decimals) == [:run_together(:wording), :run_together(:wording)]
  as_one_value = Template { ..dividing_by_decimals, wording: `What is 6 ÷ {a + b/10}?` }
  expect usable_set(as_one_value).map(it => it.choices[0]) == [whole(12), whole(4)]
}

// Here a is 2 and b is -3. This says how each value looks, if choices are fractions.
table Value  | text: Str     | is_whole: Bool | is_fraction: Bool {
  whole      | `{a}`         | true           | false
  cancelled  | `{4/a}`       | true           | false
  negative   | `{b}`         | true           | false
  fraction   | `{a/4}`       | false          | true
  improper   | `{7/a}`       | false          | true
  below_zero | `{b/4}`       | false          | false
  blank      | "[a]"         | true           | false
  typed      | "[2.5]"       | false          | false
  stacked    | "[a/2]"       | false          | true
  tall       | "[(a + 1)/4]" | false          | true
  minus_top  | "[b/4]"       | false          | false
  minus_foot | "[4/b]"       | false          | false
  difference | "[(a - 1)/4]" | false          | false
  sum        | "[1 + a]"     | false          | false
  fractions  | "[a/4 + a/5]" | false          | false
  power      | "[a^2]"       | false          | false
  brackets   | "[(a/4)]"     | false          | false
}

const blank_gaps: [Str] = ["", " ", "   ", "\t", "\u{a0}", "\u{200f}", " \u{61c} "]
const points: [Str] = [".", "٫", "\u{200e}."]
const wide_gaps: [Str] = [",", "، ", ". ", " .", "...", "\n", " \r\n", " x ", " = "]

test "in any field, two values that touch are only published as a mixed number" {
  (language, between) = (each(Language.all), each(blank_gaps + points + wide_gaps))
  for left in Value.all {
    for right in Value.all {
      text: Text = `{a}, ` + "{left.text}{between}{right.text}"
      is_mixed = blank_gaps.has(between) and left.is_whole and right.is_fraction
      for (place, source) in in_each_passage(text) {
        flaw: Flaw? = if is_mixed or wide_gaps.has(between) { none } else { :run_together(place) }
        expect (text, flaw_for(2, -3, Template { ..source, language })) == (text, flaw)
      }
    }
  }
}

test "a mixed number is judged as it's drawn, with any brackets or decimals" {
  for (wording, style) in [
    (`{a}{a/4}`, NumberStyle.decimal),
    (`{a/4}[a/4]`, :decimal),
    (`{a}{a/4}²`, :fraction),
    (`5 − {b}{a/4}`, :fraction),
    (`{a}{a/4} {a}{a/4}`, :fraction),
  ] {
    expect flaw_for(2, -3, small(wording, style: style)) == :run_together(:wording)
  }

  expect flaw_for(2, -3, small(`{a}[a/4]`, style: :decimal)) is none
}

test "no field is said to divide by a zero that's only a part of a number" {
  for (place, source) in in_each_passage(each(`6/{a}٫{-b}`, `6 ➗ {a}.{-b}`, `{-b}{a}⁻¹`)) {
    expect flaw_for(0, -2, source) == :run_together(place)
  }
}

test "a mixed number whose fraction is over zero is held back for that" {
  for (place, source) in in_each_passage(each(`{b}{1/a}`, `{b}[1/a]`)) {
    expect flaw_for(0, -2, source) == :no_value(place, :divides_by_zero)
  }
}

test "the reason names the feedback that has them, even if the wording shows a zero" {
  source = Template {
    ..small(`{a} and {b}`, a: (2, 2), b: (0, 0)),
    mistakes: [mistake(1, "98", `{a}, {b}`), mistake(2, "99", `{a}{b}`)],
  }

  expect flaws(source) == [:run_together(:feedback(1))]
}
