// What a tutor sees of their members' homework. Every figure is counted from the saved answers.
import calls
import server/backend { User }
import ../share/marks { ShownQuestion }
import ./access { HandedIn }
import ./classes { Member }
import ./homework { Listed }
import ./practice
import ./question { the_answer }
import ./rounds { ShownRound }
import ./state { State }
import ./account

pub data Cell { answered: Int, right_on_time: Int, right_late: Int }

// There's a cell for each column, which is none if they haven't started.
pub data Row { member: Member, cells: List<Cell?>, total: Int }

// Each row's total is out of `questions_set`.
pub data Markbook { columns: List<Listed>, rows: List<Row>, questions_set: Int }

export query of_class(user: User, db: State, id: Text) -> Markbook {
  claim succeeds == access.is_tutor_of(db, user, id)

  // Its rows are the class's members, and its columns are the class's homework.
  claim if succeeds {
    (every row in result.rows { db.memberships.row((id, row.member.id)) is not none })
      and every member_id: Text {
        if db.memberships.row((id, member_id)) is not none {
          any row in result.rows { row.member.id == member_id }
        }
      }
  }

  claim if succeeds { homework.is_list_of(result.columns, db, id) }
  claim if succeeds and db.has_true_marks() {
    every row in result.rows { is_true_row(row, result.columns, db) }
  }

  columns = homework.of_class(user, db, id)
  Markbook {
    columns,
    rows: classes.members_of(db, id).map(member => row_for(db, user, member, columns)),
    questions_set: columns.sum(column => if column.is_withdrawn { 0 } else { column.size }),
  }
}

spec fn is_true_row(row: Row, columns: [Listed], db: State) -> Bool {
  row.cells.size == columns.size
    and (every at, column in columns {
      match (row.cells[at], db.homework_rounds.row((column.id, row.member.id))) {
        (none, none) => true
        (some(cell), some(round_id)) => agrees_with_its_round(cell, db, row.member.id, round_id)
        else => false
      }
    })
    and row.total == range_list(0, columns.size).sum(at => {
      if columns[at].is_withdrawn { 0 } else { row.cells[at]?.right_on_time else 0 }
    })
}

// A cell's figures are those of the marks that its student's own screen is sent.
spec fn agrees_with_its_round(cell: Cell, db: State, student_id: Text, round_id: Text) -> Bool {
  every student: User {
    if student.id == student_id and practice.round(student, db, round_id) returns sent {
      cell.answered == sent.questions.count(it => it.marking is not none)
        and cell.right_on_time
          == sent.questions.count(it => is_right(it) and it.marking?.is_late == false)
        and cell.right_late
          == sent.questions.count(it => is_right(it) and it.marking?.is_late == true)
    }
  }
}

spec fn is_right(shown: ShownQuestion) -> Bool {
  shown.marking is some(marking) and marking.is_right()
}

fn row_for(db: State, user: User, member: Member, columns: [Listed]) -> Row {
  claim result.member == member
  claim if db.has_true_marks()
      and (every column in columns { access.may_mark(db, user, column.id, member.id) }) {
    is_true_row(result, columns, db)
  }

  cells = columns.map(column => {
    access.handed_in(db, user, column.id, member.id).map(work => cell_for(db, work))
  })

  var total = 0
  for index, column in columns {
    invariant total == range_list(0, index).sum(at => {
      if columns[at].is_withdrawn { 0 } else { cells[at]?.right_on_time else 0 }
    })

    if not column.is_withdrawn and cells[index] is some(cell) { total += cell.right_on_time }
  }

  Row { member, cells, total }
}

fn cell_for(db: State, work: HandedIn) -> Cell {
  claim if db.has_true_marks() {
    agrees_with_its_round(result, db, work.student_id(), work.round_id)
  }

  var answered = 0, right_on_time = 0, right_late = 0
  for position in 0..work.round(db).size {
    invariant answered == range_list(0, position).count(at => work.answer(db, at) is not none)
    invariant right_on_time == range_list(0, position).count(at => {
      work.answer(db, at) is some(it) and it.source == the_answer and not it.is_late
    })

    invariant right_late == range_list(0, position).count(at => {
      work.answer(db, at) is some(it) and it.source == the_answer and it.is_late
    })

    answer = work.answer(db, position) else continue
    answered += 1
    if answer.source != the_answer { continue }
    if answer.is_late { right_late += 1 } else { right_on_time += 1 }
  }

  prove every student: User {
    if db.has_true_marks()
        and student.id == work.student_id()
        and practice.round(student, db, work.round_id) returns sent {
      sent.questions.size == work.round(db).size and every at, shown in sent.questions {
        shown.marking?.is_late == work.answer(db, at)?.is_late
          and is_right(shown) == (work.answer(db, at)?.source == the_answer)
      }
    }
  }

  Cell { answered, right_on_time, right_late }
}

pub data MembersRound { name: Text, round: ShownRound }

// `id` is the homework's.
export query round(user: User, db: State, id: Text, member_id: Text) -> MembersRound {
  spec started = db.homework_rounds.row((id, member_id))
  claim succeeds == (started is not none and access.may_mark(db, user, id, member_id))

  // It's just what the member is sent.
  claim if succeeds and started is some(round_id) {
    every student: User {
      if student.id == member_id and practice.round(student, db, round_id) returns sent {
        result.round == sent
      }
    }
  }

  work = access.handed_in(db, user, id, member_id)
    else fail calls.not_found("That round can't be found.")
  saved = work.round(db)
  questions = List.filled_by(saved.size, position => {
    rounds.shown(work.question(db, position), work.answer(db, position))
  })

  MembersRound {
    name: account.name_of(db, member_id),
    round: rounds.shown_round(db, member_id, saved, questions),
  }
}
