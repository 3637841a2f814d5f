// A class's markbook, with a row for each member and a column for each homework.
import fields
import locale
import messages
import extra/data_table { column }
import ../../src/homework { Listed }
import ../../src/markbook { Cell, Markbook }
import ./labels

// A large markbook is costly, so it's only asked for while this is shown.
pub view MarkbookTab(class_id: Text) {
  live book = Server.markbook.of_class(class_id)

  if @book is some(loaded) {
    <MarkbookTable book={loaded}/>
  } else if @book.failure is some(error) {
    <p class="alert danger">{error.message}</p>
  } else {
    <span class="spinner"></span>
  }
}

// What the table sorts by. `row` is a position in the markbook's rows.
data Line { id: Text, name: Text, total: Int, row: Int }

Line is fields.Fields

view MarkbookTable(book: Markbook) {
  live lines = List.filled_by(book.rows.size, row => {
    Line {
      id: book.rows[row].member.id,
      name: book.rows[row].member.name,
      total: book.rows[row].total,
      row,
    }
  })

  live columns = [column("name", say(:name))]
    + book.columns.map(it => column(it.id, heading(it), has_data: false))
    + [column("total", say(:total))]
  live table = data_table.table(@lines, line => line.id, @columns, default_sort: "name")

  <div class="markbook stack">
    for listed in book.columns if listed.is_withdrawn {
      <p class="why alert warning">
        <span><strong><bdi>{listed.title}</bdi>": "</strong>{labels.withdrawn()}</span>
      </p>
    }
    <data_table.Table
      table={@table}
      label={say(:markbook)}
      empty={say(:no_members)}
      class="pin-first"
    >
      view cell(line, field) {
        match field {
          "name" => <bdi class="member">{line.name}</bdi>
          "total" => <strong class="total">{say(:out_of(line.total, book.questions_set))}</strong>
          else => {
            at = book.columns.find_where(it => it.id == field) else return
            row = book.rows.get(line.row) else return
            <Marks cell={row.cells[at]} listed={book.columns[at]} member_id={line.id}/>
          }
        }
      }
    </data_table.Table>
    <data_table.Footer table={@table}/>
  </div>
}

fn heading(listed: Listed) -> Text {
  title: Text = if listed.is_withdrawn { say(:withdrawn(listed.title)) } else { listed.title }
  "{title}\n{locale.date_time(listed.due)}"
}

view Marks(cell: Cell?, listed: Listed, member_id: Text) {
  if cell is some(counts) {
    <a class="marks" href="/homework/{listed.id}/rounds/{member_id}">
      <span>{say(:answered(counts.answered, listed.size))}</span>
      <span class="on-time">{say(:on_time(counts.right_on_time))}</span>
      if counts.right_late > 0 {
        <span class="warning">{say(:late(counts.right_late))}</span>
      }
    </a>
  } else {
    <span class="marks muted">{say(:not_started)}</span>
  }
}

table Say                         | text: Literal? {
  markbook                        | `Markbook`
  no_members                      | `Nobody has joined yet. Give your students the code.`
  name                            | `Name`
  total                           | `Right on time`
  out_of(right: Int, total: Int)  | `{right, number} of {total, number}`
  withdrawn(title: Text)          | `{title} (withdrawn)`
  not_started                     | `Not started`
  answered(count: Int, size: Int) | `{count, number} of {size, number} answered`
  on_time(count: Int)             | `{count, number} right on time`
  late(count: Int)                | `{count, number} more right, but late`
}

Say is translated
