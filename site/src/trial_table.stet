// Every combination of an exercise, to search or filter.
import fields
import messages
import extra/data_table { DataTable, column }
import ../../share/checker { Trial }
import ../../share/recipe { Recipe }
import ../../share/typeset
import ./flaws
import ./labels
import ./math_text { direction }
import ./trial_preview { comma, numbers_text }

data Row { numbers: Text, answer: Text, wrong: Text, verdict: Text, is_usable: Bool }

Row is fields.Fields

fn Row.new(made: Recipe, trial: Trial) -> Row {
  values = trial.choices.map(value => typeset.choice(value, made.notation).plain())
  Row {
    numbers: numbers_text(made, trial),
    answer: values.first() else "—",
    wrong: if values.size < made.choices.size { "—" } else { values[1..].join(comma(made)) },
    verdict: flaws.reason(trial.flaw),
    is_usable: trial.flaw is none,
  }
}

pub view TrialTable(made: Recipe, trials: [Trial]) {
  live rows = trials.map(trial => Row(made, trial))
  live columns = [
    column("numbers", labels.place(:blanks), sortable: false),
    column("answer", labels.place(:answer), sortable: false),
    column("wrong", labels.place(:mistakes), sortable: false),
    column("verdict", say(:verdict), filter: true),
  ]
  live table = data_table.table(@rows, row => row.numbers, @columns)

  <DataTable table={@table} label={say(:label)}>
    view cell(row, field) {
      if field == "verdict" {
        <span class="status" class.success={row.is_usable} class.warning={not row.is_usable}>
          {row.verdict}
        </span>
      } else {
        <span dir={direction(made.notation.language)}>{@table.cell_text(row, field)}</span>
      }
    }
  </DataTable>
}

table Say | text: Literal? {
  label   | `Combinations`
  verdict | `Verdict`
}

Say is translated
