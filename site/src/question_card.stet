// A question in a round, before and after it's answered.
import messages
import ../../share/marks { Marking, ShownQuestion }
import ../../share/passage { plain }
import ../../share/template { Language }
import ./choice_row { ChoiceRow, Verdict }
import ./math_text { InLanguage, MathText }

// An answer can't be taken back, so choosing it and sending it are two presses.
pub view OpenQuestion(question: ShownQuestion, language: Language, on.answer: Size) {
  var picked: Size? = none

  <form
    class="stack"
    data-never-store=""
    on.submit={if @picked is some(position) { await on.answer(position) }}
  >
    <InLanguage language={language} class="question card paper">
      <p class="wording" tabindex="-1" autofocus>
        <MathText pieces={question.wording} language={language}/>
      </p>
      <div class="choices" role="radiogroup" aria-label={say(:choices)}>
        for position, label in question.choices key position {
          <label class="pick">
            <input
              type="radio"
              name="choice"
              aria-label={plain(label)}
              checked={@picked == position}
              on.change={@picked = position}
            />
            <ChoiceRow position={position} label={label} language={language} verdict={:unmarked}/>
          </label>
        }
      </div>
    </InLanguage>
    <button class="primary onward" disabled={@picked is none}>{say(:check_it)}</button>
  </form>
}

// This is for a tutor, who can read it but not answer it.
pub view UnansweredQuestion(question: ShownQuestion, language: Language) {
  <InLanguage language={language} class="question card paper">
    <p class="wording"><MathText pieces={question.wording} language={language}/></p>
    <div class="choices">
      for position, label in question.choices key position {
        <ChoiceRow position={position} label={label} language={language} verdict={:unmarked}/>
      }
    </div>
    <p><bdi class="unanswered badge">{say(:unanswered)}</bdi></p>
  </InLanguage>
}

pub view MarkedQuestion(question: ShownQuestion, marking: Marking, language: Language) {
  live is_right = marking.is_right()

  <InLanguage language={language} class="question card paper">
    <p class="wording"><MathText pieces={question.wording} language={language}/></p>
    <div class="choices">
      for position, label in question.choices key position {
        <ChoiceRow
          position={position}
          label={label}
          language={language}
          verdict={verdict(marking, position)}
        />
      }
    </div>
    <div class="explanation" class.is-right={@is_right} role="status">
      <p class="outcome">
        <strong>
          <bdi>
            {say(if @is_right { :correct } else { :not_quite })}
          </bdi>
        </strong>
        " "<MathText pieces={marking.feedback} language={language}/>
      </p>
      if marking.is_late { <p><bdi class="late badge warning">{say(:late)}</bdi></p> }
      if not marking.solution.is_empty() {
        <p class="solution"><MathText pieces={marking.solution} language={language}/></p>
      }
    </div>
  </InLanguage>
}

fn verdict(marking: Marking, position: Int) -> Verdict {
  if position == marking.right {
    :right
  } else if position == marking.picked {
    :wrong
  } else {
    :unmarked
  }
}

table Say    | text: Literal? {
  choices    | `Choices`
  check_it   | `Check my answer`
  correct    | `That's right!`
  unanswered | `Not answered yet`
  late       | `Answered late`
  not_quite  | `Not quite.`
}

Say is translated
