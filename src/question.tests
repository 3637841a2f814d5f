import ../share/examples
import ../share/helpers { recipe_for, sharing, sharing_pounds }
import ../share/passage { plain }
import ../share/template { Template }

fn deal_from(source: Template, count: Size, seed: Int) -> List<Question> {
  deal(recipe_for(source), checker.usable_set(source), count, seed)
}

test "each choice keeps its own label and feedback through the shuffle" (seed: Int) {
  question = deal_from(Template { ..sharing, conditions: "b = 2", unit: "each" }, 10, seed)[0]
  expect plain(question.wording) == "Share 5 loaves among 2 people."
  expect plain(question.solution) == "5 ÷ 2 = 5/2"

  in_order = question.choices.sorted_by(choice => choice.source)
  expect in_order.map(choice => plain(choice.label)) == ["5/2 each", "10 each", "3 each"]
  expect in_order.map(choice => plain(choice.feedback))
    == ["", "You multiplied by 2.", "You subtracted."]
}

test "only the choices are rounded, and other values are written as they are for decimals" {
  text = `Each gets {c/n}. Four friends would get {c/4}.`
  source = Template {
    ..sharing_pounds,
    wording: text,
    conditions: "c/n > 3.33, c = 10",
    solution: text,
    mistakes: [examples.mistake(1, "c*n", text)],
    style: each(:rounded_0, :rounded_1, :rounded_2, :rounded_3),
  }

  question = deal_from(source, 1, 0)[0]
  expect question.solution == [
    :words("Each gets "),
    :math(:stacked(:digits("10"), :digits("3"))),
    :words(". Four friends would get "),
    :math(:digits("2.5")),
    :words("."),
  ]
  expect question.wording == question.solution
  expect question.choices[1 - question.right_position()].feedback == question.solution
}

test "no question is dealt twice" (seed: Int) {
  expect deal_from(sharing, 2, seed).size == 2
  wordings = deal_from(sharing, 10, seed).map(question => plain(question.wording))
  expect wordings.size == 3 and Set.of(wordings).size == 3
}

test "any question may come first, and its answer may be in any place" {
  var seen = Set<(Text, Int?)>()
  for seed in 0..100 {
    first = deal_from(sharing, 10, seed)[0]
    seen.add(
      (plain(first.wording), first.choices.find_where(choice => choice.source == the_answer))
    )
  }

  expect seen.size == 9
}

test "every order of the choices is about as likely, whatever the last question's was" {
  (made, variants) = (recipe_for(sharing), checker.usable_set(sharing))
  var counts = Map<List<Source>, Int>()
  for seed in 0..3600 {
    orders = deal(made, variants, 2, seed).flat_map(it => it.choices.map(choice => choice.source))
    counts.get_or_insert(orders, 0) += 1
  }

  // Each of the 36 pairs of orders is expected 100 times, give or take 10.
  expect counts.size == 36 and counts.all((_, count) => 60 <= count <= 140)
}

// The right choice has a star.
fn printed(source: Template) -> List<Text> {
  deal_from(source, 2, 7).map(question => {
    labels = question.choices.map(it => {
      Text("{plain(it.label)}{if it.source == the_answer { "*" } else { "" }}")
    })

    Text("{plain(question.wording)} {labels.join("; ")}")
  })
}

// These were recorded before choices could be rounded. Worksheets are dealt in this way too, so a
// seed has to go on giving the same questions.
test "an exercise that doesn't round deals the questions that it always has" {
  expect examples.all.map(it => checker.usable_set(it).size) == [161, 406, 117, 87]
  expect printed(examples.linear_equation) == [
    "If 5x + 4 = 3x + 3, what is x? −1/2*; 7/2; −1/8; −2",
    "If 3x + 2 = 5x + 7, what is x? −9/2; 5/8; −5/2*; −2/5",
  ]
  expect printed(Template { ..examples.linear_equation, style: :decimal }) == [
    "If 6x + 1 = 4x + 6, what is x? 2.5*; 3.5; 0.5; 0.4",
    "If 3x + 2 = 5x + 3, what is x? −2.5; 0.125; −0.5*; −2",
  ]
  expect printed(examples.triangle_area) == [
    "مثلث طول قاعدته ١١ سم وارتفاعه ٢ سم. ما مساحته؟ ١١ سم²*; ٢٢ سم²; ١٣ سم²; ٢٦ سم²",
    "مثلث طول قاعدته ٥ سم وارتفاعه ١٠ سم. ما مساحته؟ ٥٠ سم²; ١٥ سم²; ٢٥ سم²*; ٣٠ سم²",
  ]
}
