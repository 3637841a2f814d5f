// The mistakes that a class's members made in one homework. This only reads their rounds, so none
// of the author's formulas can be in it.
import server/backend { User }
import ../share/marks { ShownQuestion }
import ../share/template { Language }
import ./access
import ./classes { Member }
import ./homework { Listed }
import ./practice
import ./question { Source, the_answer }
import ./state { State }

pub data Maker { member: Member, times: Int }

// `example` is a question that one of them got wrong in this way, as they saw it.
pub data Mistake {
  key source: Int,
  times: Int,
  makers: List<Maker>,
  example: ShownQuestion,
  language: Language,
}

// The commonest come first.
pub data Report { homework: Listed, class_id: Text, mistakes: List<Mistake> }

export query in_homework(user: User, db: State, id: Text) -> Report {
  assigned = access.own_homework(db, user, id)
  var found = Map<Source, Mistake>()
  for member in classes.members_of(db, assigned.class_id) {
    work = access.handed_in(db, user, id, member.id) else continue
    round = work.round(db)
    var counts = Map<Source, Int>()
    for position in 0..round.size {
      answer = work.answer(db, position) else continue
      source = answer.source
      if source == the_answer { continue }
      counts.get_or_insert(source, 0) += 1
      if found.has(source) { continue }
      example = practice.shown(work.question(db, position), answer)
      found[source] = Mistake { source, times: 0, makers: [], example, language: round.language }
    }

    for source, times in counts {
      edit mistake = found.get(source) else panic("it was added above")
      mistake.times += times
      mistake.makers.push(Maker { member, times })
    }
  }

  mistakes = found.values().sorted_by(it => (-it.times, it.source))
  Report { homework: homework.listed(id, assigned), class_id: assigned.class_id, mistakes }
}
