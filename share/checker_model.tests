// Slow models of the checker, which share no code with it. The proofs start from a recipe, and
// accept any reason that's true. These start from what the tutor meant, so they also cover reading
// each field, and which reason comes first.
import ./checker { Flaw, usable_set }
import ./examples { blank, mistake }
import ./helpers { flaws, sharing }
import ./recipe { Place }
import ./template { Blank, Bound, Language, NumberStyle, Template }

type Small = Int where -6 <= it <= 6

test "the usable set matches a model that only uses whole numbers" (
  a_low: Small,
  b_low: Small,
  allows_zero: Bool,
) {
  var expected = List<List<Bound>>()
  for a in a_low..=a_low + 3 {
    for b in b_low..=b_low + 3 {
      if a == 0 and not allows_zero { continue }

      // Each choice is multiplied by b here, which clears the fraction.
      if b != 0 and Set.of([a, a * b * b, (a - b) * b]).size == 3 { expected.push([a, b]) }
    }
  }

  blanks: List<Blank> = [blank(1, "a", a_low, a_low + 3), blank(2, "b", b_low, b_low + 3)]
  found = usable_set(Template { ..sharing, blanks, allows_negatives: true, allows_zero })
  expect found.map(variant => variant.numbers) == expected
}

table Operand | text: Str {
  a           | "a"
  b           | "b"
  two         | "2"
  seven       | "7"
  gap         | "(a - b)"
}

table Sign | text: Str {
  plus     | "+"
  minus    | "−"
  times    | "×"
  over     | "/"
}

data Sum { left: Operand, sign: Sign, right: Operand }

// A top and a bottom, which aren't reduced. The bottom is 0 after a division by zero.
type Ratio = (Int, Int)

fn Sum.text(self) -> Text { "{@left.text} {@sign.text} {@right.text}" }

fn Sum.at(self, a: Int, b: Int) -> Ratio {
  operands = [a, b, 2, 7, a - b]
  (x, y) = (operands[Int(@left)], operands[Int(@right)])
  match @sign {
    :plus => (x + y, 1)
    :minus => (x - y, 1)
    :times => (x * y, 1)
    :over => (x, y)
  }
}

fn are_equal(x: Ratio, y: Ratio) -> Bool { x.0 * y.1 == y.0 * x.1 }
fn is_negative(x: Ratio) -> Bool { x.0 * x.1 < 0 }

// Counts up through the halfway points that it has reached.
fn nearest(x: Ratio, scale: Int) -> Int {
  var count = 0
  while (2 * count + 1) * x.1.abs() <= 2 * scale * x.0.abs() { count += 1 }
  if is_negative(x) { -count } else { count }
}

table rounding_scale(style: NumberStyle) -> Int? {
  :rounded_0 => 1
  :rounded_1 => 10
  :rounded_2 => 100
  :rounded_3 => 1000
  else       => none
}

data Slip { choice: Sum, feedback: Sum }

table Joint | text: Str {
  word      | " and "
  division  | " ÷ "
  space     | " "
  point     | "."
}

// The wording shows the values of `shown`, and the condition is that its sum isn't negative.
data Sketch {
  lows: (Small, Small),
  condition: Sum?,
  shown: (Sum, Sum),
  joint: Joint,
  answer: Sum,
  solution: Sum,
  slip: Slip,
  other_slip: Slip?,
  style: NumberStyle,
  language: Language,
  allows_negatives: Bool,
  allows_zero: Bool,
}

fn Sketch.slips(self) -> List<Slip> {
  if @other_slip is some(other) { [@slip, other] } else { [@slip] }
}

fn Sketch.typed(self) -> Template {
  Template {
    title: "Generated",
    language: @language,
    wording: "\{{@shown.0.text()}}{@joint.text}\{{@shown.1.text()}}",
    blanks: [blank(1, "a", @lows.0, @lows.0 + 3), blank(2, "b", @lows.1, @lows.1 + 2)],
    conditions: if @condition is some(sum) { "{sum.text()} ≥ 0" } else { "" },
    answer: @answer.text(),
    solution: "[{@solution.text()}]",
    mistakes: @slips().map(slip => mistake(0, slip.choice.text(), "[{slip.feedback.text()}]")),
    style: @style,
    allows_negatives: @allows_negatives,
    allows_zero: @allows_zero,
  }
}

// What stops these numbers from posing a question that has an answer.
fn Sketch.early_flaw(self, a: Int, b: Int) -> Flaw? {
  if @condition is some(sum) {
    if sum.at(a, b).1 == 0 { return :no_value(:conditions, :divides_by_zero) }
    if is_negative(sum.at(a, b)) { return :unmet_condition(0) }
  }

  (first, second) = (@shown.0.at(a, b), @shown.1.at(a, b))
  if first.1 == 0 or second.1 == 0 or (@joint is :division and second.0 == 0) {
    return :no_value(:wording, :divides_by_zero)
  }

  if @answer.at(a, b).1 == 0 { :no_value(:answer, :divides_by_zero) } else { none }
}

fn Sketch.runs_together(self, a: Int, b: Int) -> Bool {
  (first, second) = (@shown.0.at(a, b), @shown.1.at(a, b))
  is_decimal = @style is not :fraction | :whole and 1000 * second.0 % second.1 == 0
  is_stacked = second.0 % second.1 != 0 and not is_decimal
  is_mixed = first.0 % first.1 == 0 and is_stacked and not is_negative(second)
  @joint is :point or (@joint is :space and not is_mixed)
}

fn Sketch.later_flaw(self, a: Int, b: Int) -> Flaw? {
  var choices: List<(Place, Ratio)> = [(:answer, @answer.at(a, b))]
  var explanations: List<(Place, Ratio)> = [(:solution, @solution.at(a, b))]
  for row, slip in @slips() {
    choices.push((:mistake(row), slip.choice.at(a, b)))
    explanations.push((:feedback(row), slip.feedback.at(a, b)))
  }

  for (place, x) in choices + explanations {
    if x.1 == 0 { return :no_value(place, :divides_by_zero) }
  }

  if @runs_together(a, b) { return :run_together(:wording) }

  for index, (later, y) in choices {
    for (earlier, x) in choices[..index] {
      if are_equal(x, y) { return :equal_choices(earlier, later) }
    }
  }

  if rounding_scale(@style) is some(scale) {
    counts = choices.map(((_, x)) => nearest(x, scale))
    for index, count in counts {
      if counts[..index].find(count) is some(earlier) {
        return :rounded_alike(choices[earlier].0, choices[index].0)
      }
    }
  }

  for (place, x) in choices {
    if is_negative(x) and not @allows_negatives { return :negative(place) }
    if @style is :whole and x.0 % x.1 != 0 { return :not_whole(place) }
    if @style is :decimal and 1000 * x.0 % x.1 != 0 { return :long_decimal(place) }
  }

  shows_zero = @shown.0.at(a, b).0 == 0 or @shown.1.at(a, b).0 == 0
  if shows_zero and not @allows_zero { :stray_zero } else { none }
}

fn Sketch.look_alike(self, a: Int, b: Int, c: Int, d: Int) -> Bool {
  [@shown.0, @shown.1].all(sum => are_equal(sum.at(a, b), sum.at(c, d)))
}

fn Sketch.flaws(self) -> List<Flaw?> {
  pairs = List.filled_by(12, index => (@lows.0 + index / 3, @lows.1 + index % 3))
  posed = pairs.filter(((a, b)) => @early_flaw(a, b) is none)
  var found = List<Flaw?>(), used = List<(Int, Int)>()
  for (a, b) in pairs {
    alike = posed.filter(((c, d)) => @look_alike(a, b, c, d))
    if (@early_flaw(a, b) else @later_flaw(a, b)) is some(own) {
      found.push(own)
    } else if alike.any(((c, d)) => not are_equal(@answer.at(a, b), @answer.at(c, d))) {
      found.push(:ambiguous)
    } else if alike.any(pair => used.has(pair)) {
      found.push(:repeated)
    } else {
      found.push(none)
      used.push((a, b))
    }
  }

  found
}

test "any exercise gets the verdicts of a plain model" (sketch: Sketch) {
  expect flaws(sketch.typed()) == sketch.flaws()
}
