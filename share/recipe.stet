// Reads a whole template, and either gives a recipe for its questions or says all that's wrong.
import ./exact { Exact }
import ./formula { Condition, Formula }
import ./fraction
import ./numeral
import ./parser { Typo }
import ./passage { Passage }
import ./prose { Power }
import ./template { Blank, Bound, Template }
import ./typeset { Notation }

pub const max_combinations = 10_000

// A field of a template. The numbers count rows from 0.
pub type Place =
  | wording
  | blanks
  | blank(Int)
  | conditions
  | answer
  | unit
  | solution
  | mistakes
  | mistake(Int)
  | feedback(Int)

pub type Fault =
  | typo(Typo)
  | missing
  | bad_name
  | repeated_name
  | backward_range
  | too_many_combinations

pub data Problem { place: Place, fault: Fault }

// `choices` has the answer and then the mistakes, and `feedback` has an item for each mistake.
pub data Recipe {
  blanks: List<Blank>,
  conditions: List<Condition>,
  wording: Passage,
  choices: List<Formula>,
  solution: Passage,
  feedback: List<Passage>,
  unit: Text,
  typed_powers: List<(Place, Power)>,
  notation: Notation,
  allows_negatives: Bool,
  allows_zero: Bool,
} where not choices.is_empty()

pub type Reading = ready(Recipe) | faulty(List<Problem>)

pub fn place_of_choice(index: Int) -> Place {
  if index == 0 { :answer } else { :mistake(index - 1) }
}

// Whether it has the template's own ranges and settings, and a choice for each mistake.
spec fn Recipe.follows(self, source: Template) -> Bool {
  @blanks == source.blanks
    and @notation == Notation { language: source.language, style: source.style }
    and @allows_negatives == source.allows_negatives
    and @allows_zero == source.allows_zero
    and @choices.size == 1 + source.mistakes.size
    and @feedback.size == source.mistakes.size
}

pub fn read(source: Template) -> Reading {
  claim if result is :ready(its) { its.follows(source) }

  var reader = Reader { names: source.blanks.map(blank => Text(blank.name.trim())) }
  if source.wording.is_blank() { reader.report(:wording, :missing) }
  if source.mistakes.is_empty() { reader.report(:mistakes, :missing) }
  reader.check_blanks(source.blanks)

  var made = Recipe {
    blanks: source.blanks,
    wording: reader.passage_at(:wording, source.wording),
    conditions: reader.conditions(source.conditions),
    choices: [reader.formula_at(:answer, source.answer)],
    solution: reader.passage_at(:solution, source.solution),
    feedback: [],
    unit: source.unit.trim(),
    typed_powers: typed_powers_in(source, reader.names),
    notation: Notation { language: source.language, style: source.style },
    allows_negatives: source.allows_negatives,
    allows_zero: source.allows_zero,
  }

  for row, mistake in source.mistakes {
    made.choices.push(reader.formula_at(:mistake(row), mistake.formula))
    made.feedback.push(reader.passage_at(:feedback(row), mistake.feedback))
  }

  if reader.problems.is_empty() { :ready(made) } else { :faulty(reader.problems) }
}

fn typed_powers_in(source: Template, names: [Text]) -> List<(Place, Power)> {
  var texts: List<(Place, Text)> = [
    (:wording, source.wording),
    (:unit, source.unit),
    (:solution, source.solution),
  ]
  for row, mistake in source.mistakes { texts.push((:feedback(row), mistake.feedback)) }
  texts.flat_map(((place, text)) => prose.powers_in(text, names).map(power => (place, power)))
}

// After a typo this carries on with a stand-in, so that the tutor hears of every problem at once.
type Reader { names: List<Text>, problems: List<Problem> = [] }

fn Reader.report(edit self, place: Place, fault: Fault) { @problems.push(Problem { place, fault }) }

fn Reader.formula_at(edit self, place: Place, text: Str) -> Formula {
  parser.parse_formula(text, @names) catch typo {
    @report(place, :typo(typo))
    :number(fraction.whole(0))
  }
}

fn Reader.passage_at(edit self, place: Place, text: Str) -> Passage {
  passage.parse(text, @names) catch typo {
    @report(place, :typo(typo))
    passage.empty
  }
}

fn Reader.conditions(edit self, text: Str) -> List<Condition> {
  parser.parse_conditions(text, @names) catch typo {
    @report(:conditions, :typo(typo))
    []
  }
}

fn Reader.check_blanks(edit self, blanks: [Blank]) {
  if blanks.is_empty() { @report(:blanks, :missing) }
  var count = 1
  for row, blank in blanks {
    if not parser.is_name(@names[row]) {
      @report(:blank(row), :bad_name)
    } else if @names[..row].has(@names[row]) {
      @report(:blank(row), :repeated_name)
    } else if blank.low > blank.high {
      @report(:blank(row), :backward_range)
    } else if count <= max_combinations {
      count *= blank.high - blank.low + 1
    }
  }

  if count > max_combinations { @report(:blanks, :too_many_combinations) }
}

// Whether each blank has been given a number in its range.
pub spec fn is_combination(blanks: [Blank], numbers: [Bound]) -> Bool {
  numbers.size == blanks.size
    and every place, blank in blanks { blank.low <= numbers[place] <= blank.high }
}

// Every way to give each blank one of its numbers, with the last blank changing fastest.
pub fn Recipe.combinations(self) -> List<List<Bound>> {
  claim has_each_once(result, @blanks)

  var so_far: List<List<Bound>> = [[]]
  for place, blank in @blanks {
    // These are the combinations of the blanks before this one.
    invariant has_each_once(so_far, @blanks[..place])

    so_far = extended(so_far, blank)
  }

  so_far
}

pub spec fn has_each_once(found: [List<Bound>], blanks: [Blank]) -> Bool {
  found.all_distinct(numbers => numbers)
    and every numbers: List<Bound> { found.has(numbers) == is_combination(blanks, numbers) }
}

fn extended(so_far: [List<Bound>], blank: Blank) -> List<List<Bound>> {
  proved require so_far.all_distinct(numbers => numbers)
  claim result.all_distinct(numbers => numbers)
  claim every numbers: List<Bound> {
    result.has(numbers) == extends(numbers, so_far, blank.low, blank.high)
  }

  var longer = List<List<Bound>>()
  for done, start in so_far {
    for number in blank.low..blank.high + 1 {
      invariant every numbers: List<Bound> {
        longer.has(numbers)
          == (extends(numbers, so_far[..done], blank.low, blank.high)
            or extends(numbers, [start], blank.low, number - 1))
      }

      longer.push(start + [number])
    }
  }

  longer
}

// Whether `numbers` is one of `starts`, followed by a number from `low` to `high`.
spec fn extends(numbers: [Bound], starts: [List<Bound>], low: Int, high: Int) -> Bool {
  numbers.last() is some(last) and low <= last <= high and starts.has(numbers[..numbers.size - 1])
}

// Whether a label is a number that reads as `x`, with any rounding, followed only by the unit.
pub spec fn Recipe.is_label_of(self, label: [passage.Piece], x: Exact) -> Bool {
  label is [:math(number), ..]
    and numeral.reads_as_choice(number, x, @notation.style.places)
    and if @unit.is_empty() {
      label.size == 1
    } else {
      label is [_, :words(rest)] and rest == " {@unit}"
    }
}

// A choice as it's shown, with its unit.
pub fn Recipe.label(self, value: fraction.Fraction) -> List<passage.Piece> {
  claim @is_label_of(result, value.exactly())

  number = typeset.choice(value, @notation)
  if @unit.is_empty() { [:math(number)] } else { [:math(number), :words(" {@unit}")] }
}

// What a student is told if they pick the choice at `index`, which is nothing for the answer.
pub fn Recipe.feedback_for(self, index: Int, numbers: [Bound]) -> List<passage.Piece> {
  if index == 0 { [] } else { @feedback[index - 1].fill(numbers, @notation) }
}
