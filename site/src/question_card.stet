// A question in a round, before and after it's answered.
import messages
import ../../share/marks { Marking, ShownQuestion }
import ../../share/passage { Piece, plain }
import ../../share/template { Language }
import ./choice_row { ChoiceRow, Verdict }
import ./math_text { InLanguage, MathText }

// An answer can't be taken back, so choosing it and sending it are two presses.
pub view OpenQuestion(question: ShownQuestion, language: Language, on.answer: Size) {
  var picked: Size? = none

  <form
    class="stack"
    data-never-store=""
    on.submit={if @picked is some(position) { await on.answer(position) }}
  >
    <QuestionCard question={question} language={language} is_open>
      view choice(position, label) {
        <label class="pick">
          <input
            type="radio"
            name="choice"
            aria-label={plain(label)}
            checked={@picked == position}
            on.change={@picked = position}
          />
          <ChoiceRow position={position} label={label} language={language} verdict={:unmarked}/>
        </label>
      }
    </QuestionCard>
    <button class="primary onward" disabled={@picked is none}>{say(:check_it)}</button>
  </form>
}

// One that's only read. Its student has answered it, or a tutor is looking at their round.
pub view ClosedQuestion(question: ShownQuestion, language: Language) {
  <QuestionCard question={question} language={language}>
    view choice(position, label) {
      <ChoiceRow
        position={position}
        label={label}
        language={language}
        verdict={verdict(question, position)}
      />
    }
    if question.marking is some(marking) {
      <Explanation marking={marking} language={language}/>
    } else {
      <p><bdi class="unanswered badge">{say(:unanswered)}</bdi></p>
    }
  </QuestionCard>
}

// An open question's wording takes the focus, so that a screen reader starts there.
view QuestionCard(
  question: ShownQuestion,
  language: Language,
  is_open: Bool = false,
  choice: view(Size, [Piece]),
  children: view(),
) {
  <InLanguage language={language} class="question card paper">
    <p class="wording" tabindex={if is_open { "-1" }} autofocus={is_open}>
      <MathText pieces={question.wording} language={language}/>
    </p>
    <div
      class="choices"
      role={if is_open { "radiogroup" }}
      aria-label={if is_open { say(:choices) }}
    >
      for position, label in question.choices key position { choice(position, label) }
    </div>
    children()
  </InLanguage>
}

view Explanation(marking: Marking, language: Language) {
  live is_right = marking.is_right()

  <div class="explanation" class.is-right={@is_right} role="status">
    <p class="outcome">
      <strong>
        <bdi>
          {say(if @is_right { :correct } else { :not_quite })}
        </bdi>
      </strong>
      " "<MathText pieces={marking.feedback} language={language}/>
    </p>
    if marking.is_late { <p><bdi class="late badge warning">{say(:late)}</bdi></p> }
    if not marking.solution.is_empty() {
      <p class="solution"><MathText pieces={marking.solution} language={language}/></p>
    }
  </div>
}

fn verdict(question: ShownQuestion, position: Int) -> Verdict {
  marking = question.marking else return :unmarked
  if position == marking.right {
    :right
  } else if position == marking.picked {
    :wrong
  } else {
    :unmarked
  }
}

table Say    | text: Literal? {
  choices    | `Choices`
  check_it   | `Check my answer`
  correct    | `That's right!`
  unanswered | `Not answered yet`
  late       | `Answered late`
  not_quite  | `Not quite.`
}

Say is translated
