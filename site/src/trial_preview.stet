// One combination as its tutor or an editor sees it, with the working behind each choice.
import ../../share/checker { Trial }
import ../../share/formula { Formula }
import ../../share/passage { Piece }
import ../../share/recipe { Place, Recipe }
import ../../share/template { Language }
import ../../share/typeset { Math }
import ./flaws
import ./labels
import ./math_text { InLanguage, MathText }

pub view TrialPreview(made: Recipe, trial: Trial) {
  live language = made.notation.language
  live wording = made.wording.fill(trial.numbers, made.notation)
  live solution = made.solution.fill(trial.numbers, made.notation)

  <InLanguage language={@language} class="preview paper">
    <p class="numbers muted">{numbers_text(made, trial)}</p>
    if trial.flaw is some(:unmet_condition(index)) {
      unmet = typeset.written_condition(made.conditions[index], trial.numbers, @language)
      <div class="working at-fault">
        <span class="label"><bdi>{flaws.reason(trial.flaw)}</bdi></span>
        <span class="sum"><MathText pieces={[:math(unmet)]} language={@language}/></span>
      </div>
    }
    <p class="wording" class.at-fault={is_at_fault(trial, :wording)}>
      <MathText pieces={@wording} language={@language}/>
    </p>
    for index in 0..made.choices.size {
      <Working made={made} trial={trial} index={index} language={@language}/>
    }
    if not @solution.is_empty() {
      <p class="solution" class.at-fault={is_at_fault(trial, :solution)}>
        <MathText pieces={@solution} language={@language}/>
      </p>
    }
  </InLanguage>
}

view Working(made: Recipe, trial: Trial, index: Int, language: Language) {
  live place = recipe.place_of_choice(index)
  live feedback = made.feedback_for(index, trial.numbers)

  <div
    class="working"
    class.is-answer={index == 0}
    class.at-fault={is_at_fault(trial, @place) or is_at_fault(trial, :feedback(index - 1))}
  >
    <span class="label">
      <bdi>{labels.place(@place)}</bdi>
      <small><MathText pieces={@feedback} language={language}/></small>
    </span>
    <span class="sum"><MathText pieces={sum_for(made, trial, index)} language={language}/></span>
  </div>
}

fn written(made: Recipe, trial: Trial, shown: Formula) -> Math {
  typeset.written(shown, trial.numbers, made.notation.language)
}

fn sum_for(made: Recipe, trial: Trial, index: Int) -> List<Piece> {
  var pieces: List<Piece> = [:math(written(made, trial, made.choices[index]))]
  if trial.choices.get(index) is some(value) {
    is_rounded = made.notation.style.places is some(places) and not value.fits_in(places)
    pieces.push(:words(if is_rounded { " ≈ " } else { " = " }))
    pieces.append(made.label(value))
  }

  pieces
}

fn is_at_fault(trial: Trial, place: Place) -> Bool {
  flaw = trial.flaw else return false
  match flaw {
    :no_value(at, _) | :run_together(at) | :not_whole(at) | :long_decimal(at) | :negative(at) =>
      at == place
    :equal_choices(earlier, later) | :rounded_alike(earlier, later) =>
      earlier == place or later == place
    :stray_zero => place is :wording
    :unmet_condition(_) | :repeated | :ambiguous => false
  }
}

// As in "a = 4, b = 3".
pub fn numbers_text(made: Recipe, trial: Trial) -> Text {
  each_blank = List.filled_by(made.blanks.size, place => {
    "{made.blanks[place].name} = {written(made, trial, :blank(place)).plain()}"
  })

  each_blank.join(comma(made))
}

pub fn comma(made: Recipe) -> Literal {
  if made.notation.language is :arabic { "، " } else { ", " }
}
