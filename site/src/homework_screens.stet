// One homework, for its tutor: the mistakes that were made, and a member's round.
import messages
import ../../share/marks
import ../../src/markbook
import ../../src/mistakes { Mistake }
import ./labels
import ./layout { Shell }
import ./question_card { ClosedQuestion }

view MistakesScreen(id: Text) at "/homework/{id}" in Shell {
  live report = await Server.mistakes.in_homework(id)
  live listed = @report.homework

  <title>{@listed.title}</title>
  <header>
    <hgroup>
      <h1><bdi>{@listed.title}</bdi></h1>
      <p class="facts">
        <span>{labels.questions(@listed.size)}</span><span>{labels.due(@listed.due)}</span>
      </p>
    </hgroup>
    <a class="button" href="/classes/{@report.class_id}">{say(:back)}</a>
  </header>
  if @listed.is_withdrawn { <p class="why alert warning">{labels.withdrawn()}</p> }
  <h2>{say(:mistakes)}</h2>
  if @report.mistakes.is_empty() { <p class="empty">{say(:no_mistakes)}</p> }
  for mistake in @report.mistakes { <MistakeCard homework_id={id} mistake={mistake}/> }
}

view MistakeCard(homework_id: Text, mistake: Mistake) {
  <section class="mistake columns">
    <div class="stack">
      <h3>{say(:made(mistake.times))}</h3>
      <ul class="makers list">
        for maker in mistake.makers.sorted_by(it => -it.times) key maker.member.id {
          <li>
            <a href="/homework/{homework_id}/rounds/{maker.member.id}">
              <bdi>{maker.member.name}</bdi>
            </a>
            <span class="muted">{say(:times(maker.times))}</span>
          </li>
        }
      </ul>
    </div>
    <div class="wide stack">
      <p class="muted">{say(:example)}</p>
      <ClosedQuestion question={mistake.example} language={mistake.language}/>
    </div>
  </section>
}

view MembersRoundScreen(id: Text, member_id: Text) at "/homework/{id}/rounds/{member_id}" in Shell {
  live work = await Server.markbook.round(id, member_id)
  live dealt = @work.round
  live total = @dealt.questions.size

  <title>{@work.name}</title>
  <div class="round stack">
    <hgroup>
      <h1><bdi>{@work.name}</bdi></h1>
      <p class="facts">
        <a href="/homework/{id}"><bdi>{@dealt.title}</bdi></a>
        <span class="score">{say(:score(marks.score(@dealt.questions), @total))}</span>
      </p>
    </hgroup>
    for position, question in @dealt.questions key position {
      <h2>{say(:place(position + 1, @total))}</h2>
      <ClosedQuestion question={question} language={@dealt.language}/>
    }
  </div>
}

table Say                        | text: Literal? {
  back                           | `Back to the class`
  mistakes                       | `Mistakes, commonest first`
  no_mistakes                    | `No member has made a mistake in it.`
  made(count: Int)               | `{count, plural, one {Made once} =2 {Made twice} other {Made # times}}`
  times(count: Int)              | `{count, plural, one {once} =2 {twice} other {# times}}`
  example                        | `As a student saw it`
  score(right: Int, total: Int)  | `{right, number} out of {total, number}`
  place(number: Int, total: Int) | `Question {number, number} of {total, number}`
}

Say is translated
