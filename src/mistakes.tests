import server/scenarios { TestClient }
import ../share/passage { plain }
import ./catalog
import ./exercises
import ./helpers/answering { carry_on, factors, pick, work_on }
import ./helpers/classroom { Prep, after_the_weekend, class_of, set_for_tomorrow }
import ./helpers/publishing { published }
import ./helpers/samples { times_tables }
import ./helpers/users { editor, joined, signed_in, tutor }
import ./main { play }
import ./markbook
import ./membership
import ./practice

with scenarios

fn lines(teacher: TestClient, homework_id: Str) -> List<Text> {
  teacher.send(Server.mistakes.in_homework(homework_id)).mistakes.map(mistake => {
    makers = mistake.makers.map(it => Text("{it.member.name} {it.times}")).sorted()
    feedback = plain(mistake.example.marking?.feedback else [])
    Text("{feedback} {mistake.times}: {makers.join(", ")}")
  })
}

test "the commonest mistake comes first, with who made it, and only members' homework counts" {
  play(() => {
    Prep { tarek, omar, salma, class_id, exercise_id, homework_id, omars_round, .. } =
      after_the_weekend()
    short = "You're one {factors(omar, omars_round)[0].0} short."
    carry_on(salma, salma.send(Server.practice.start(exercise_id)), [:one_short])
    _ = work_on(salma, set_for_tomorrow(tarek, class_id, exercise_id), [:one_short])
    expect lines(tarek, homework_id) == ["You added. 2: salma 2", "{short} 1: omar 1"]

    carry_on(omar, omars_round, [:one_short, :one_short])
    expect lines(tarek, homework_id) == ["{short} 3: omar 3", "You added. 2: salma 2"]
    carry_on(omar, omars_round, [:added])
    expect lines(tarek, homework_id) == ["You added. 3: omar 1, salma 2", "{short} 3: omar 3"]

    salma.send(Server.membership.leave(class_id))
    expect lines(tarek, homework_id) == ["{short} 3: omar 3", "You added. 1: omar 1"]
    [_, added] = tarek.send(Server.mistakes.in_homework(homework_id)).mistakes else never
    expect added.example == omar.send(Server.practice.round(omars_round)).questions[4]
  })
}

test "a tutor who sets another's exercise sees its feedback as shown, and its author sees nothing" {
  play(() => {
    (tarek, eman, hoda, salma) = (tutor(), editor(), tutor("hoda"), joined("salma"))
    (class_id, tables) = (class_of(hoda, [salma]), published(tarek, eman, times_tables))
    id = set_for_tomorrow(hoda, class_id, tables, 12)
    round_id = work_on(salma, id, [])
    position = factors(salma, round_id).find((4, 6)) else panic("she has all twelve")
    _ = pick(salma, round_id, "20", position)
    expect lines(hoda, id) == ["You're one 4 short. 1: salma 1"]

    salma_id = copy hoda.send(Server.classes.register(class_id)).members[0].id
    for reply in [
      hoda.post_call(Server.catalog.offers()),
      hoda.post_call(Server.homework.of_class(class_id)),
      hoda.post_call(Server.markbook.of_class(class_id)),
      hoda.post_call(Server.markbook.round(id, salma_id)),
      hoda.post_call(Server.mistakes.in_homework(id)),
    ] {
      expect reply.status() == 200
      for secret in ["a*b", "a+b", `{a}`] { expect not reply.contains(secret) }
    }

    expect hoda.send(Server.exercises.details(tables)) fails e and e.kind is :not_found
    for other in [tarek, eman, signed_in("admin"), salma] {
      expect lines(other, id) fails e and e.kind is :not_found | :forbidden
    }
  })
}
