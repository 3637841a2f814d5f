// How often students pick each of a published exercise's choices.
import messages
import ../../share/recipe
import ../../src/exercises { Published }
import ./labels
import ./share_bar { ShareBar }

pub view StudentResults(published: Published) {
  live total = published.picks.sum()

  if @total == 0 {
    <p class="empty">{say(:no_answers(published.version.revision))}</p>
    return
  }
  <div class="card stack">
    <hgroup>
      <h2>{say(:title)}</h2>
      <p>{say(:counted(@total, published.version.revision))}</p>
    </hgroup>
    for index, count in published.picks key index {
      <ShareBar part={count} whole={@total} is_good={index == 0}>
        <strong>{labels.place(recipe.place_of_choice(index))}</strong>
        if index > 0 {
          mistake = published.template.mistakes[index - 1]
          " · "
          <bdi>
            {if mistake.feedback.is_blank() { mistake.formula } else { mistake.feedback }}
          </bdi>
        }
      </ShareBar>
    }
  </div>
}

table Say                            | text: Literal? {
  no_answers(revision: Int)          | `Nobody has answered a question from revision {revision, number} yet.`
  title                              | `What students pick`
  counted(count: Int, revision: Int) | `{count, plural, one {# answer} other {# answers}} to revision {revision, number}`
}

Say is translated
