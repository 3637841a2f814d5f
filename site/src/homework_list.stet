// A member's unfinished homework, at the top of their first screen.
import messages
import router
import ../../src/assignments { ToDo }
import ./labels

pub view HomeworkList(unfinished: List<ToDo>) {
  if unfinished.is_empty() { return }
  <div class="to-do card">
    <h2>{say(:title)}</h2>
    <ul class="list">
      for item in unfinished key item.homework.id { <HomeworkRow item={item}/> }
    </ul>
  </div>
}

view HomeworkRow(item: ToDo) {
  live set = item.homework

  <li>
    <div class="what">
      <strong><bdi>{@set.title}</bdi></strong>
      if item.is_overdue {
        " "<span class="overdue badge danger">{say(:overdue)}</span>
      }
      <small class="details facts">
        <bdi>{item.class_name}</bdi>
        <span>{labels.due(@set.due)}</span>
        if item.answered is some(count) {
          <span>{say(:answered(count, @set.size))}</span>
        } else {
          <span>{labels.questions(@set.size)}</span>
        }
      </small>
      if @set.is_withdrawn {
        <small class="why">
          {say(if item.answered is none { :cannot_start } else { :can_finish })}
        </small>
      }
    </div>
    if item.answered is not none or not @set.is_withdrawn {
      <button
        class="primary"
        aria-label={say(
          if item.answered is none { :start_this(@set.title) } else { :resume_this(@set.title) }
        )}
        on.click={
          round_id = await Server.assignments.start(@set.id)
          router.push("/rounds/{round_id}")
        }
      >
        {say(if item.answered is none { :start } else { :resume })}
      </button>
    }
  </li>
}

table Say                         | text: Literal? {
  title                           | `Your homework`
  overdue                         | `Overdue`
  answered(count: Int, size: Int) | `{count, number} of {size, number} answered`
  cannot_start                    | `An editor has withdrawn this exercise, so the homework can't be started.`
  can_finish                      | `An editor has withdrawn this exercise. You can still finish your round.`
  start                           | `Start`
  start_this(title: Text)         | `Start the homework {title}`
  resume                          | `Continue`
  resume_this(title: Text)        | `Continue the homework {title}`
}

Say is translated
