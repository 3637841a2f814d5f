// A student's round: one question at a time, and then how they did.
import icons { Icon }
import messages
import ../../share/marks { ShownQuestion }
import ../../src/practice
import ../../src/rounds { ShownRound }
import ./catalog_screen { start_round }
import ./choice_row { Verdict }
import ./labels
import ./layout { Shell }
import ./question_card { ClosedQuestion, OpenQuestion }

view RoundScreen(id: Text) at "/rounds/{id}" in Shell {
  live dealt = await Server.practice.round(id)

  // This stays on a question that has just been answered, until the student moves on.
  var current = first_open(@dealt)

  <title>{@dealt.title}</title>
  <div class="round stack">
    <header class="row">
      <h1><bdi>{@dealt.title}</bdi></h1>
      if @current is some(position) {
        <p class="place muted end">{say(:place(position + 1, @dealt.questions.size))}</p>
      }
    </header>
    if @dealt.homework is some(homework) {
      <p class="facts muted">
        <bdi>{homework.class_name}</bdi><span>{labels.due(homework.due)}</span>
      </p>
    }
    <div class="track" aria-hidden="true">
      for position, question in @dealt.questions key position {
        <span class="is-{verdict(question).name}" class.current={@current == position}></span>
      }
    </div>
    match @dealt.since {
      :unchanged => {}
      :revised => <p class="alert">
        {say(if @dealt.homework is none { :revised } else { :revised_since_set })}
      </p>
      :withdrawn => <p class="alert">{say(:withdrawn)}</p>
    }

    if @current is some(position) {
      question = @dealt.questions[position]
      if question.marking is not none {
        <ClosedQuestion question={question} language={@dealt.language}/>
        <button class="primary onward" autofocus on.click={@current = first_open(@dealt)}>
          {say(if first_open(@dealt) is none { :see_results } else { :next })}
        </button>
      } else {
        <OpenQuestion
          key={position}
          question={question}
          language={@dealt.language}
          on.answer={await Server.practice.answer(id, position, value)}
        />
      }
    } else {
      <Results dealt={@dealt}/>
    }
  </div>
}

fn first_open(dealt: ShownRound) -> Int? {
  dealt.questions.find_where(question => question.marking is none)
}

fn verdict(question: ShownQuestion) -> Verdict {
  marking = question.marking else return :unmarked
  if marking.is_right() { :right } else { :wrong }
}

view Results(dealt: ShownRound) {
  live right = marks.score(dealt.questions)
  live total = dealt.questions.size

  <div class="results card paper">
    <span class="medal"><Icon name={icons.award}/></span>
    <p class="score">{say(:score(@right, @total))}</p>
    <p class="praise">
      {say(
        if @right == @total { :perfect } else if 2 * @right >= @total { :good } else { :keep_going }
      )}
    </p>
    <div class="row">
      if dealt.since is not :withdrawn {
        <button class="primary" on.click={await start_round(dealt.exercise_id)}>
          {say(if dealt.homework is none { :again } else { :practice })}
        </button>
      }
      <a class="button" href="/">{say(:other)}</a>
    </div>
  </div>
  for position, question in dealt.questions key position {
    <h2>{say(:place(position + 1, @total))}</h2>
    <ClosedQuestion question={question} language={dealt.language}/>
  }
}

table Say                        | text: Literal? {
  place(number: Int, total: Int) | `Question {number, number} of {total, number}`
  revised                        | `This exercise has been revised since you began. Your round is marked just as you were shown it.`
  revised_since_set              | `This exercise has been revised since the homework was set. Your round is marked just as you were shown it.`
  withdrawn                      | `This exercise has been withdrawn since you began. Your round is marked just as you were shown it.`
  next                           | `Next question`
  see_results                    | `See how I did`
  score(right: Int, total: Int)  | `{right, number} out of {total, number}`
  perfect                        | `Full marks. Well done!`
  good                           | `Good work. Look over the ones that you missed.`
  keep_going                     | `Read the explanations below, and then have another go.`
  again                          | `Practice again`
  practice                       | `Practice this exercise`
  other                          | `Pick another exercise`
}

Say is translated
