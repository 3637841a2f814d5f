// What a tutor sees of their members' homework. Every figure is counted from the saved answers.
import calls
import server/backend { User }
import ./access { HandedIn }
import ./classes { Member }
import ./homework { Listed }
import ./practice { ShownRound }
import ./question { the_answer }
import ./state { State }
import ./account

pub data Cell { answered: Int, right_on_time: Int, right_late: Int }

// There's a cell for each column, which is none if they haven't started.
pub data Row { member: Member, cells: List<Cell?>, total: Int }

// Each row's total is out of `questions_set`.
pub data Markbook { columns: List<Listed>, rows: List<Row>, questions_set: Int }

export query of_class(user: User, db: State, id: Text) -> Markbook {
  columns = homework.of_class(user, db, id)
  Markbook {
    columns,
    rows: classes.members_of(db, id).map(member => row_for(db, user, member, columns)),
    questions_set: columns.sum(column => if column.is_withdrawn { 0 } else { column.size }),
  }
}

fn row_for(db: State, user: User, member: Member, columns: [Listed]) -> Row {
  cells = columns.map(column => {
    access.handed_in(db, user, column.id, member.id).map(work => cell_for(db, work))
  })

  var total = 0
  for index, column in columns {
    if not column.is_withdrawn and cells[index] is some(cell) { total += cell.right_on_time }
  }

  Row { member, cells, total }
}

fn cell_for(db: State, work: HandedIn) -> Cell {
  var answered = 0, right_on_time = 0, right_late = 0
  for position in 0..work.round(db).size {
    answer = work.answer(db, position) else continue
    answered += 1
    if answer.source != the_answer { continue }
    if answer.is_late { right_late += 1 } else { right_on_time += 1 }
  }

  Cell { answered, right_on_time, right_late }
}

pub data MembersRound { name: Text, round: ShownRound }

// `id` is the homework's.
export query round(user: User, db: State, id: Text, member_id: Text) -> MembersRound {
  work = access.handed_in(db, user, id, member_id)
    else fail calls.not_found("That round can't be found.")
  saved = work.round(db)
  questions = List.filled_by(saved.size, position => {
    practice.shown(work.question(db, position), work.answer(db, position))
  })

  MembersRound {
    name: account.name_of(db, member_id),
    round: practice.shown_round(db, member_id, saved, questions),
  }
}
