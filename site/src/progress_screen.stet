// How a student has done, in all and by topic, and each of their rounds.
import locale
import messages
import extra/data_table { column }
import ../../share/template { Topic }
import ../../src/progress { RoundScore }
import ./labels
import ./layout { Shell }
import ./share_bar { ShareBar }

view ProgressScreen() at "/progress" in Shell {
  live rounds = await Server.progress.history()

  <title>{say(:title)}</title>
  <hgroup><h1>{say(:title)}</h1><p>{say(:subtitle)}</p></hgroup>
  if @rounds.is_empty() {
    <div class="empty">
      <p>{say(:nothing_yet)}</p><a class="button primary" href="/">{say(:pick)}</a>
    </div>
    return
  }
  if @rounds.any(round => round.answered > 0) {
    <Totals rounds={@rounds}/>
    <ByTopic rounds={@rounds}/>
  }
  <History rounds={@rounds}/>
}

view Totals(rounds: [RoundScore]) {
  live answered = rounds.sum(round => round.answered)

  <dl class="stats">
    <div>
      <dt>{say(:finished)}</dt>
      <dd>{locale.number(rounds.count(round => round.answered == round.size))}</dd>
    </div>
    <div><dt>{say(:answered)}</dt><dd>{locale.number(@answered)}</dd></div>
    <div>
      <dt>{say(:right)}</dt>
      <dd>{locale.percent(F64(rounds.sum(round => round.right)) / F64(@answered))}</dd>
    </div>
  </dl>
}

view ByTopic(rounds: [RoundScore]) {
  <section class="stack">
    <h2>{say(:by_topic)}</h2>
    <div class="bars">
      for topic in Topic.all key topic {
        its_rounds = rounds.filter(round => round.topic == topic)
        answered = its_rounds.sum(round => round.answered)
        if answered == 0 { continue }
        <ShareBar part={its_rounds.sum(round => round.right)} whole={answered}>
          {labels.topic(topic)}
        </ShareBar>
      }
    </div>
  </section>
}

view History(rounds: List<RoundScore>) {
  live columns = [
    column("title", say(:exercise)), column("topic", labels.topic_field()),
    column("started_at", say(:started)), column("right", say(:result)),
  ]
  live table = data_table.table(rounds, round => round.id, @columns)

  <section class="stack">
    <h2>{say(:rounds)}</h2>
    <data_table.Table table={@table} label={say(:rounds)}>
      view cell(round, field) {
        match field {
          "title" => {
            <a class="row-link" href="/rounds/{round.id}"><bdi>{round.title}</bdi></a>
            if round.class_name is some(name) {
              <small class="for-class aside muted">{say(:homework_for(name))}</small>
            }
          }
          "topic" => <labels.TopicBadge of={round.topic}/>
          "started_at" => "{locale.date_time(round.started_at)}"
          else => <span class="result">{result_of(round)}</span>
        }
      }
    </data_table.Table>
    <data_table.Footer table={@table}/>
  </section>
}

fn result_of(round: RoundScore) -> Text {
  left = round.size - round.answered
  say(if left > 0 { :left(left) } else { :score(round.right, round.size) })
}

table Say                       | text: Literal? {
  title                         | `My progress`
  subtitle                      | `Only you can see this. A class's tutor sees just its homework.`
  homework_for(name: Text)      | `Homework for {name}`
  nothing_yet                   | `Your scores will appear here once you've practiced.`
  pick                          | `Pick an exercise`
  finished                      | `Rounds finished`
  answered                      | `Questions answered`
  right                         | `Answered right`
  by_topic                      | `Right answers by topic`
  rounds                        | `Your rounds`
  exercise                      | `Exercise`
  started                       | `Started`
  result                        | `Result`
  left(count: Int)              | `{count, plural, one {# question left} other {# questions left}}`
  score(right: Int, total: Int) | `{right, number} out of {total, number}`
}

Say is translated
