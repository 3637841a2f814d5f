// One of a question's choices.
import icons { Icon }
import messages
import ../../share/passage { Piece }
import ../../share/template { Language }
import ./math_text { MathText, choice_letter }

pub type Verdict = unmarked | right | wrong

pub view ChoiceRow(position: Int, label: [Piece], language: Language, verdict: Verdict) {
  <span class="choice is-{verdict.name}">
    <span class="letter" aria-hidden="true">{choice_letter(position, language)}</span>
    <span class="value"><MathText pieces={label} language={language}/></span>
    match verdict {
      :right => <span role="img" aria-label={say(:right)}><Icon name={icons.check}/></span>
      :wrong => <span role="img" aria-label={say(:wrong)}><Icon name={icons.x}/></span>
      :unmarked => {}
    }
  </span>
}

table Say | text: Literal? {
  right   | `Right`
  wrong   | `Wrong`
}

Say is translated
