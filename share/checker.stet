// Tries every combination of an exercise's numbers, and says why each bad one is held back. The
// page runs this as a tutor types, and the server runs it again to decide what's published.
import ./formula { Formula }
import ./fraction { Fraction, Trouble }
import ./passage { Passage }
import ./recipe { Place, Recipe, place_of_choice }
import ./template { Bound, Template }
import ./verdict

pub type Flaw =
  | unmet_condition(Int)
  | no_value(Place, Trouble)
  | equal_choices(Place, Place)
  | not_whole(Place)
  | long_decimal(Place)
  | negative(Place)
  | repeated   // An earlier usable question reads the same.
  | ambiguous  // Another combination reads the same, and has a different answer.

// `choices` has the answer first. It stops short if a flaw was found before the rest were worked
// out.
pub data Trial { numbers: List<Bound>, choices: List<Fraction>, flaw: Flaw? }

// A combination that makes a good question. `choices` has the answer first.
pub data Variant { numbers: List<Bound>, choices: List<Fraction> } where all_differ(choices)

pub fn all_differ(values: [Fraction]) -> Bool {
  claim result == every later in 0..values.size {
    every earlier in 0..later {
      values[earlier].top * values[later].bottom != values[later].top * values[earlier].bottom
    }
  }

  equal_pair(values) is none
}

fn equal_pair(values: [Fraction]) -> (Int, Int)? {
  for later in 0..values.size {
    for earlier in 0..later {
      if values[earlier].equals(values[later]) { return (earlier, later) }
    }
  }

  none
}

// All that may be published. A template that has problems gives nothing.
pub fn usable_set(source: Template) -> List<Variant> {
  claim every variant in result {
    recipe.read(source) is :ready(its) and verdict.is_good(its, variant.numbers, variant.choices)
  }

  :ready(made) = recipe.read(source) else return []
  usable_variants(made)
}

fn usable_variants(made: Recipe) -> List<Variant> {
  claim every variant in result { verdict.is_good(made, variant.numbers, variant.choices) }

  var variants = List<Variant>()
  for trial in try_all(made) {
    if trial.flaw is none {
      variants.push(Variant { numbers: trial.numbers, choices: trial.choices })
    }
  }

  variants
}

pub fn try_all(made: Recipe) -> List<Trial> {
  claim every trial in result {
    if trial.flaw is none { verdict.is_good(made, trial.numbers, trial.choices) }
  }

  var trials = made.combinations().map(numbers => try_one(made, numbers))
  for (index, flaw) in lookalikes(made, trials) { trials[index].flaw = flaw }
  trials
}

fn try_one(made: Recipe, numbers: [Bound]) -> Trial {
  claim if result.flaw is none { verdict.is_good(made, result.numbers, result.choices) }
  claim if result.flaw is some(flaw) { verdict.is_true_of(flaw, made, numbers) }
  claim result.numbers == numbers and verdict.are_values(made, numbers, result.choices)

  var choices = List<Fraction>()
  work_out(made, numbers, edit choices) catch flaw { return Trial { numbers, choices, flaw } }
  Trial { numbers, choices, flaw: flaw_in_choices(made, choices) }
}

// Works out every formula that the question has, and adds each choice as it goes.
fn work_out(made: Recipe, numbers: [Bound], edit choices: List<Fraction>) fails Flaw {
  proved require choices.is_empty()
  claim if succeeds {
    verdict.meets_conditions(made, numbers) and verdict.is_worked_out(made, numbers, choices)
  }

  claim if fails flaw { verdict.is_true_of(flaw, made, numbers) }
  claim verdict.are_values(made, numbers, choices)

  for index, condition in made.conditions {
    is_met = condition.holds(numbers) catch trouble { fail Flaw.no_value(:conditions, trouble) }
    if not is_met { fail Flaw.unmet_condition(index) }
  }

  check_passage(:wording, made.wording, numbers)
  for index, choice in made.choices {
    invariant choices.size == index and verdict.are_values(made, numbers, choices)

    choices.push(value_at(place_of_choice(index), choice, numbers))
  }

  check_passage(:solution, made.solution, numbers)
  for row, feedback in made.feedback { check_passage(:feedback(row), feedback, numbers) }
}

fn check_passage(place: Place, text: Passage, numbers: [Bound]) {
  text.check(numbers) catch trouble { fail Flaw.no_value(place, trouble) }
}

fn value_at(place: Place, needed: Formula, numbers: [Bound]) -> Fraction {
  formula.evaluate(needed, numbers) catch trouble { fail Flaw.no_value(place, trouble) }
}

fn flaw_in_choices(made: Recipe, choices: [Fraction]) -> Flaw? {
  claim if result is none {
    all_differ(choices) and every value in choices { verdict.is_wanted(made, value) }
  }

  claim if result is some(flaw) { verdict.is_true_of_choices(flaw, made, choices) }

  if equal_pair(choices) is some((earlier, later)) {
    return :equal_choices(place_of_choice(earlier), place_of_choice(later))
  }

  for index, value in choices {
    place = place_of_choice(index)
    if value.top < 0 and not made.allows_negatives { return :negative(place) }
    match made.notation.style {
      :whole if not value.is_whole() => return :not_whole(place)
      :decimal if value.thousandths() is none => return :long_decimal(place)
      else => {}
    }
  }

  none
}

// Different numbers read the same if the wording shows only their product, say, or leaves a blank
// out. This gives the flaws of the trials that had none by themselves.
fn lookalikes(made: Recipe, trials: [Trial]) -> List<(Int, Flaw)> {
  var by_wording = Map<Text, List<Int>>()
  for index, trial in trials {
    if trial.choices.is_empty() { continue }
    wording = passage.plain(made.wording.fill(trial.numbers, made.notation))
    by_wording.get_or_insert(wording, []).push(index)
  }

  var flaws = List<(Int, Flaw)>()
  for _, group in by_wording {
    answer = trials[group[0]].choices[0]
    is_ambiguous = group.any(index => not trials[index].choices[0].equals(answer))
    for position, index in group.filter(index => trials[index].flaw is none) {
      if is_ambiguous {
        flaws.push((index, :ambiguous))
      } else if position > 0 {
        flaws.push((index, :repeated))
      }
    }
  }

  flaws
}
