// What a visitor sees: what the app does, beside the form to sign in.
import icons { Icon }
import messages
import ../../share/checker { Trial }
import ../../share/examples { blank, mistake }
import ../../share/recipe { Recipe }
import ../../share/template { Language, Template }
import ./flaws
import ./layout { page_language }
import ./math_text { MathText }
import ./sign_in { SignInForm }

pub view Welcome() {
  <div class="welcome">
    <hgroup><h1>{say(:headline)}</h1><p>{say(:pitch)}</p></hgroup>
    <div class="door"><SignInForm/></div>
    if recipe.read(demonstration(page_language())) is :ready(made) {
      <div class="demonstration card paper">
        for i, trial in checker.try_all(made) key i { <Verdict made={made} trial={trial}/> }
      </div>
    }
  </div>
}

fn demonstration(language: Language) -> Template {
  Template {
    title: "Dividing a fraction",
    language,
    wording: "[3/4 ÷ n]",
    blanks: [blank(1, "n", 0, 3)],
    answer: "3/4 ÷ n",
    mistakes: [mistake(1, "3/4 × n", "")],
  }
}

view Verdict(made: Recipe, trial: Trial) {
  <span class="sum">
    <MathText
      pieces={made.wording.fill(trial.numbers, made.notation)}
      language={made.notation.language}
    />
  </span>
  <span class="verdict" class.is-usable={trial.flaw is none}>
    <Icon name={if trial.flaw is none { icons.circle_check } else { icons.circle_x }}/>
    {flaws.reason(trial.flaw)}
  </span>
}

table Say  | text: Literal? {
  headline | `One exercise. Hundreds of good questions.`
  pitch    | `Tutors write a question once, with blanks. Masael tries every combination of numbers and holds back the bad ones. Students practice the rest, and learn from each mistake.`
}

Say is translated
