// A list of exercises, for their tutor or for an editor.
import messages
import extra/data_table { DataTable, FilterOption, column }
import widgets/relative_time { RelativeTime }
import ../../src/exercises { Listed, Status }
import ./labels

pub view ExerciseTable(rows: List<Listed>, label: Str, shows_author: Bool) {
  live statuses =
    Status.all.map(status => FilterOption { value: status.name, label: labels.status(status) })
  live columns = [
    column("title", say(:exercise)),
    column("author", say(:author), hidden: not shows_author),
    column("topic", labels.topic_field()),
    column("status", say(:status), filter: true, options: @statuses),
    column("published_questions", say(:students_get)),
    column("changed_at", say(:changed)),
  ]
  live table = data_table.table(rows, row => row.id, @columns, default_sort: "-changed_at")

  <DataTable table={@table} label={label}>
    view cell(row, field) {
      match field {
        "title" => <a class="row-link" href="/exercises/{row.id}"><bdi>{row.title}</bdi></a>
        "author" => "{row.author}"
        "topic" => <labels.TopicBadge of={row.topic}/>
        "status" => <labels.StatusMark of={row.status}/>
        "changed_at" => <RelativeTime at={row.changed_at} is_past={true}/>
        else => <span class="on-offer">
          {
            if row.published_questions == 0 {
              "—"
            } else {
              labels.questions(row.published_questions)
            }
          }
        </span>
      }
    }
  </DataTable>
}

table Say      | text: Literal? {
  exercise     | `Exercise`
  author       | `Tutor`
  status       | `Status`
  students_get | `Students get`
  changed      | `Changed`
}

Say is translated
