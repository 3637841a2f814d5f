import tasks
import server/scenarios { anonymous, kill, wait }
import ../share/passage { plain }
import ./exercises
import ./helpers/answering { pick, question_at }
import ./helpers/publishing { latest, published, republish, submitted }
import ./helpers/samples { single, swapped }
import ./helpers/users { editor, joined, signed_in, tutor }
import ./main { play }
import ./review

with scenarios

test "an answer is marked against the question that was shown, after a revision and a restart" {
  play(() => {
    (tarek, eman, salma) = (tutor(), editor(), joined("salma"))
    id = published(tarek, eman, single)
    (first, second) = (salma.send(Server.practice.start(id)), salma.send(Server.practice.start(id)))
    as_shown = question_at(salma, first)
    republish(tarek, eman, id, swapped)
    kill()
    scenarios.start([])

    expect question_at(salma, first) == as_shown and as_shown.marking is none
    (right, wrong) = (pick(salma, first, "5/2"), pick(salma, second, "10"))
    expect right.picked == right.right
    expect wrong.picked != wrong.right and plain(wrong.feedback) == "You multiplied by 2."

    newer = pick(salma, salma.send(Server.practice.start(id)), "10")
    expect newer.picked == newer.right
  })
}

test "a round outlives its exercise, but only a published one can be started" {
  play(() => {
    (tarek, eman, salma) = (tutor(), editor(), joined("salma"))
    id = published(tarek, eman, single)
    round_id = salma.send(Server.practice.start(id))
    eman.send(Server.review.withdraw(latest(eman, id), "Too easy."))
    expect salma.send(Server.practice.start(id)) fails e and e.kind is :not_found
    expect salma.send(Server.practice.start(submitted(tarek))) fails e and e.kind is :not_found

    tarek.send(Server.exercises.delete(latest(tarek, id)))
    expect plain(pick(salma, round_id, "3").feedback) == "You subtracted."
    expect salma.send(Server.practice.round(round_id)).since is :withdrawn
  })
}

test "nobody else can see or answer a round, and its student can only pick what was offered" {
  play(() => {
    (tarek, salma) = (tutor(), joined("salma"))
    id = salma.send(Server.practice.start(published(tarek, editor(), single)))
    for other in [joined("omar"), tarek, signed_in("admin")] {
      expect other.send(Server.practice.round(id)) fails e and e.kind is :not_found
      expect other.send(Server.practice.answer(id, 0, 0)) fails e and e.kind is :not_found
    }

    expect anonymous().send(Server.practice.round(id)) fails e and e.kind is :signed_out
    expect salma.send(Server.practice.answer(id, 0, 3)) fails e and e.message.contains("choices")
    for position in [-1, 1] {
      expect salma.send(Server.practice.answer(id, position, 0)) fails e and e.kind is :not_found
    }
  })
}

test "each round is shuffled afresh, so an earlier one doesn't tell where the answer is" {
  play(() => {
    (salma, id) = (joined("salma"), published(tutor(), editor(), single))
    var orders = Set<List<Text>>()
    for _ in 0..80 {
      orders.add(question_at(salma, salma.send(Server.practice.start(id))).choices.map(plain))
    }

    expect orders.size == 6
  })
}

test "if every choice is sent at once, just one counts" {
  play(() => {
    salma = joined("salma")
    id = salma.send(Server.practice.start(published(tutor(), editor(), single)))
    simulate(only: [], () => {
      worked = tasks.map_index(
        3,
        picked => salma.post_call(Server.practice.answer(id, 0, picked)).status() == 200,
      )
      expect worked.count(it => it) == 1
      expect question_at(salma, id).marking?.picked == worked.find(true)
    })
  })
}

test "an answer is saved once, even if the server crashes or its disk fails" {
  play(() => {
    salma = joined("salma")
    id = salma.send(Server.practice.start(published(tutor(), editor(), single)))
    same_call = salma.with_header("idempotency-key", "first-answer")
    _ = simulate(() => same_call.post_call(Server.practice.answer(id, 0, 1)))
    same_call.send(Server.practice.answer(id, 0, 1))
    expect question_at(salma, id).marking?.picked == 1
  })
}

test "a student can start 100 rounds in a day" {
  play(() => {
    (salma, id) = (joined("salma"), published(tutor(), editor(), single))
    for _ in 0..100 { _ = salma.send(Server.practice.start(id)) }
    expect salma.send(Server.practice.start(id)) fails e and e.message.contains("tomorrow")
    _ = joined("omar").send(Server.practice.start(id))
    wait(24h)
    _ = salma.send(Server.practice.start(id))
  })
}
