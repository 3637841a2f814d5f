// A class's homework, for its tutor: what has been set, and the form that sets more.
import icons { Icon }
import locale
import messages
import text_search
import extra/data_table { column }
import widgets/combobox
import widgets/dialog
import ../../src/catalog
import ../../src/homework { Listed }
import ./labels
import ./layout { Field }

pub view HomeworkTable(rows: List<Listed>) {
  live columns = [
    column("title", say(:exercise), cell_class: "wrap"),
    column("size", say(:questions)),
    column("due", say(:due)),
    data_table.actions_column(say(:actions), width: 190),
  ]
  live table = data_table.table(rows, row => row.id, @columns, default_sort: "-due")

  if rows.is_empty() {
    <p class="empty">{say(:nothing_set)}</p>
    return
  }
  <data_table.Table table={@table} label={say(:homework)}>
    view cell(row, field) {
      match field {
        "title" => {
          <bdi class="set-title">{row.title}</bdi>
          if row.is_withdrawn {
            <small class="why aside warning">{labels.withdrawn()}</small>
          }
        }
        "size" => "{locale.number(row.size)}"
        "due" => <span class="set-due">{locale.date_time(row.due)}</span>
        else => <span class="buttons">
          <a
            class="button small"
            aria-label={say(:mistakes_in(row.title))}
            href="/homework/{row.id}"
          >
            {say(:mistakes)}
          </a>
          <CancelButton row={row}/>
        </span>
      }
    }
  </data_table.Table>
  <data_table.Footer table={@table}/>
}

view CancelButton(row: Listed) {
  <button
    class="ghost small"
    aria-label={say(:cancel_this(row.title))}
    on.click={
      question = say(:cancel_it(row.title))
      if await dialog.confirm(question, accept: say(:cancel_homework), is_destructive: true) {
        await Server.homework.cancel(row.id)
      }
    }
  >
    {say(:cancel)}
  </button>
}

pub view SetHomeworkButton(class_id: Text) {
  var is_open = false

  <button class="primary" on.click={@is_open = true}>
    <Icon name={icons.plus}/>{say(:set_homework)}
  </button>
  if @is_open {
    <SetHomeworkDialog class_id={class_id} on.close={@is_open = false}/>
  }
}

view SetHomeworkDialog(class_id: Text, on.close) {
  var search = ""
  live offers = Server.catalog.offers()
  live options = @offers.map(all => {
    all
      .map(offer => combobox.Option {
        value: offer.id,
        label: "{offer.title} — {offer.author} ({labels.questions(offer.questions)})",
      })
      .filter(option => text_search.contains(option.label, @search))
  })

  <dialog.Dialog aria-label={say(:set_homework)} on.close={on.close()}>
    // allow(unchecked-edit): This adds homework, and only suggests how many questions.
    <form
      on.submit={
        _ = await Server.homework.set(class_id, form)
        await on.close()
      }
    >
      <hgroup><h2>{say(:set_homework)}</h2><p>{say(:hint)}</p></hgroup>
      <div class="picker">
        <label>
          {say(:exercise)}
          <combobox.SearchableSelect
            name="exercise_id"
            options={@options}
            placeholder={say(:search_hint)}
            no_options={say(:no_matches)}
            required
            on.search={@search = value}
          />
        </label>
      </div>
      <Field label={say(:how_many)} name="size" inputmode="numeric" value="10" required/>
      <Field label={say(:due)} name="due" type="datetime-local" required/>
      <footer>
        <button type="button" on.click={on.close()}>{say(:cancel)}</button>
        <button class="primary">{say(:set_it)}</button>
      </footer>
    </form>
  </dialog.Dialog>
}

table Say                  | text: Literal? {
  homework                 | `Homework`
  nothing_set              | `You haven't set this class any homework.`
  exercise                 | `Exercise`
  questions                | `Questions`
  due                      | `Due`
  actions                  | `Actions`
  mistakes                 | `Mistakes`
  mistakes_in(title: Text) | `Mistakes in {title}`
  cancel                   | `Cancel`
  cancel_this(title: Text) | `Cancel {title}`
  cancel_it(title: Text)   | `Cancel {title}? Its marks leave the markbook for good. Students keep their rounds.`
  cancel_homework          | `Cancel the homework`
  set_homework             | `Set homework`
  hint                     | `Each member gets their own draw of questions, and one go at them.`
  search_hint              | `Search by title or tutor`
  no_matches               | `No exercise matches that.`
  how_many                 | `How many questions`
  set_it                   | `Set it`
}

Say is translated
