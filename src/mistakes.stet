// The mistakes that a class's members made in one homework. This only reads their rounds, so none
// of the author's formulas can be in it.
import server/backend { User }
import ../share/marks { ShownQuestion }
import ../share/template { Language }
import ./access
import ./classes { Member }
import ./homework { Listed }
import ./question { Source, the_answer }
import ./rounds
import ./state { State }

pub data Maker { member: Member, times: Int }

// `example` is a question that one of them got wrong in this way, as they saw it.
pub data Mistake {
  key source: Int,
  times: Int,
  makers: List<Maker>,
  example: ShownQuestion,
  language: Language,
}

// The commonest come first.
pub data Report { homework: Listed, class_id: Text, mistakes: List<Mistake> }

export query in_homework(user: User, db: State, id: Text) -> Report {
  claim succeeds == (db.homework.row(id) is some(it) and access.is_tutor_of(db, user, it.class_id))

  assigned = access.own_homework(db, user, id)
  Report {
    homework: homework.listed(id, assigned),
    class_id: assigned.class_id,
    mistakes: tallies(db, user, id, assigned.class_id).map(it => with_example(db, user, id, it)),
  }
}

// `position` is that of a question where `first` made this mistake.
pub data Tally {
  source: Source,
  first: Text,
  position: Int,
  times: Int = 0,
  makers: List<Maker> = [],
}

pub fn tallies(db: State, user: User, homework_id: Str, class_id: Str) -> List<Tally> {
  var found = Map<Source, Tally>()
  for member in classes.members_of(db, class_id) {
    work = access.handed_in(db, user, homework_id, member.id) else continue
    for position in 0..work.round(db).size {
      source = work.answer(db, position)?.source else continue
      if source == the_answer { continue }
      edit tally = found.get_or_insert(source, Tally { source, first: member.id, position })
      tally.times += 1
      if tally.makers.last()?.member.id != member.id {
        tally.makers.push(Maker { member, times: 0 })
      }

      tally.makers[tally.makers.size - 1].times += 1
    }
  }

  found.values().sorted_by(it => (-it.times, it.source))
}

pub fn with_example(db: State, user: User, homework_id: Str, tally: Tally) -> Mistake {
  Tally { source, first, position, times, makers } = tally
  work = access.handed_in(db, user, homework_id, first) else panic("their answers were counted")
  example = rounds.shown(work.question(db, position), work.answer(db, position))
  Mistake { source, times, makers, example, language: work.round(db).language }
}
