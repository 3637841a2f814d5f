// The first screen, where a student finds their homework or picks something to practice.
import messages
import router
import text_search
import ../../share/template { Topic }
import ../../src/assignments
import ../../src/catalog { Offer }
import ../../src/practice
import ../../src/progress { RoundScore }
import ./homework_list { HomeworkList }
import ./labels
import ./layout { Shell }
import ./math_text { InLanguage, MathText }

view CatalogScreen(edit topic: Topic? = none, edit search: Text = "") at "/" in Shell {
  live offers = await Server.catalog.offers()
  live homework = await Server.assignments.unfinished()
  live history = await Server.progress.history()
  live rounds = @history.filter(round => round.class_name is none)
  live topics = Topic.all.filter(it => @offers.any(offer => offer.topic == it))
  live shown = @offers.filter(
    offer => (@topic is none or @topic == offer.topic)
      and text_search.contains("{offer.title} {offer.author}", @search)
  )

  <title>{say(:title)}</title>
  <HomeworkList unfinished={@homework}/>
  <hgroup><h1>{say(:title)}</h1><p>{say(:subtitle)}</p></hgroup>
  if @offers.is_empty() {
    <p class="empty">{say(:nothing_published)}</p>
    return
  }
  <div class="filters row">
    <div class="topics" role="group" aria-label={say(:topics_label)}>
      <button aria-pressed={@topic is none} on.click={@topic = none}>{say(:all_topics)}</button>
      for choice in @topics key choice {
        <button aria-pressed={@topic == choice} on.click={@topic = choice}>
          {labels.topic(choice)}
        </button>
      }
    </div>
    <input
      type="search"
      aria-label={say(:search_hint)}
      placeholder={say(:search_hint)}
      value={edit @search}
    />
  </div>
  if @shown.is_empty() { <p class="empty">{say(:no_matches)}</p> }
  <div class="offers">
    for offer in @shown {
      <OfferCard offer={offer} rounds={@rounds.filter(round => round.exercise_id == offer.id)}/>
    }
  </div>
}

// `rounds` are the student's own practice at this exercise.
view OfferCard(offer: Offer, rounds: List<RoundScore>) {
  live unfinished = rounds.first_where(round => round.is_current and round.answered < round.size)
  live best = rounds
    .filter(round => round.answered == round.size)
    .max_by(round => 100 * round.right / round.size)

  <div class="offer card">
    <InLanguage language={offer.language} class="sample paper">
      <p><MathText pieces={offer.sample} language={offer.language}/></p>
    </InLanguage>
    <div class="about">
      <h2><bdi>{offer.title}</bdi></h2>
      <p class="byline muted">"{labels.questions(offer.questions)} · "<bdi>{offer.author}</bdi></p>
    </div>
    <div class="actions row">
      <labels.TopicBadge of={offer.topic}/>
      if @best is some(round) {
        <small class="best">{say(:best(round.right, round.size))}</small>
      }
      if @unfinished is some(round) {
        <a
          class="button primary end"
          aria-label={say(:resume_this(offer.title))}
          href="/rounds/{round.id}"
        >
          {say(:resume)}
        </a>
      } else {
        <button
          class="end"
          aria-label={say(:practice_this(offer.title))}
          on.click={await start_round(offer.id)}
        >
          {say(:start)}
        </button>
      }
    </div>
  </div>
}

pub fn start_round(exercise_id: Text) {
  id = await Server.practice.start(exercise_id)
  router.push("/rounds/{id}")
}

table Say                      | text: Literal? {
  title                        | `What will you practice today?`
  subtitle                     | `Each round draws up to ten questions, and explains every mistake.`
  nothing_published            | `Nothing has been published yet. Exercises appear here once a tutor has written them and an editor has approved them.`
  topics_label                 | `Topics`
  all_topics                   | `All`
  search_hint                  | `Search by title or tutor`
  no_matches                   | `No exercise matches that.`
  practice_this(title: Text)   | `Start {title}`
  start                        | `Start`
  resume_this(title: Text)     | `Continue {title}`
  resume                       | `Continue`
  best(right: Int, total: Int) | `Best: {right, number} of {total, number}`
}

Say is translated
