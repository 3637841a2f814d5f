import calls { Edit }
import tasks
import server/scenarios { TestClient }
import ../share/recipe { sharing }
import ../share/template { Template }
import ./exercises { editor, latest, revise_to, tutor }
import ./main { play }

with scenarios

pub fn submitted(author: TestClient, source: Template = sharing) -> Text {
  id = author.send(Server.exercises.create(source))
  author.send(Server.exercises.submit(latest(author, id)))
  id
}

pub fn published(author: TestClient, reviewer: TestClient, source: Template = sharing) -> Text {
  id = submitted(author, source)
  reviewer.send(Server.review.publish(latest(reviewer, id)))
  id
}

pub fn republish(author: TestClient, reviewer: TestClient, id: Str, source: Template) {
  revise_to(author, id, source)
  author.send(Server.exercises.submit(latest(author, id)))
  reviewer.send(Server.review.publish(latest(reviewer, id)))
}

test "the usable set is published, and stays as it is until a revision is published too" {
  play(() => {
    (tarek, eman) = (tutor(), editor())
    id = published(tarek, eman)
    narrower = Template { ..sharing, conditions: "a = 5" }
    revise_to(tarek, id, narrower)
    first = tarek.send(Server.exercises.details(id))
    expect first.status is :draft and first.published?.questions == 3

    republish(tarek, eman, id, narrower)
    second = tarek.send(Server.exercises.details(id))
    expect second.status is :published and second.published?.questions == 2
  })
}

test "an exercise with no usable questions can't be submitted, and a draft can't be published" {
  play(() => {
    (tarek, eman) = (tutor(), editor())
    for answer in ["a +", "a / 0", "b * a"] {
      seen = latest(tarek, tarek.send(Server.exercises.create(Template { ..sharing, answer })))
      expect tarek.send(Server.exercises.submit(seen)) fails e and e.message.contains("no usable")
      expect eman.send(Server.review.publish(seen)) fails e and e.message.contains("hasn't sent")
    }
  })
}

test "a tutor can't act as an editor, and an editor can't publish their own exercise" {
  play(() => {
    (tarek, eman) = (tutor(), editor())
    seen = latest(eman, submitted(eman))
    expect eman.send(Server.review.publish(seen)) fails e and e.message.contains("Another editor")
    expect tarek.send(Server.review.library()) fails e and e.kind is :forbidden
    expect tarek.send(Server.review.publish(seen)) fails e and e.kind is :forbidden
    expect tarek.send(Server.review.send_back(seen, "No.")) fails e and e.kind is :forbidden

    own = latest(tarek, published(tarek, eman))
    expect tarek.send(Server.review.withdraw(own, "No.")) fails e and e.kind is :forbidden
    expect eman.send(Server.exercises.submit(own)) fails e and e.kind is :forbidden
  })
}

test "an editor can't publish or withdraw a revision that they haven't seen" {
  play(() => {
    (tarek, eman) = (tutor(), editor())
    id = submitted(tarek)
    stale = latest(eman, id)
    revise_to(tarek, id, Template { ..sharing, answer: "a + b" })
    tarek.send(Server.exercises.submit(latest(tarek, id)))
    expect eman.send(Server.review.publish(stale)) fails e and e.message.contains("revised since")

    eman.send(Server.review.publish(latest(eman, id)))
    expect eman.send(Server.review.withdraw(stale, "Wrong.")) fails e
      and e.message.contains("A newer revision")
  })
}

test "a published exercise can only be deleted once it has been withdrawn" {
  play(() => {
    (tarek, eman) = (tutor(), editor())
    id = published(tarek, eman)
    seen = latest(tarek, id)
    expect tarek.send(Server.exercises.submit(seen)) fails e and e.message.contains("already")
    expect tarek.send(Server.exercises.delete(seen)) fails e and e.message.contains("withdraw it")

    eman.send(Server.review.withdraw(seen, "It's off the syllabus."))
    withdrawn = tarek.send(Server.exercises.details(id))
    expect withdrawn.status is :returned and withdrawn.published is none
    expect withdrawn.note?.text == "It's off the syllabus."
    tarek.send(Server.exercises.delete(seen))
  })
}

test "when two editors and the author act at once, at most one decision stands" {
  play(() => {
    (tarek, eman, adel) = (tutor(), editor(), editor("adel"))
    id = submitted(tarek)
    (seen, change) = (latest(eman, id), Edit.of(sharing, Template { ..sharing, answer: "a + b" }))
    simulate(only: [], () => {
      worked = tasks.map_index(3, turn => match turn {
        0 => eman.post_call(Server.review.publish(seen)).status() == 200
        1 => adel.post_call(Server.review.send_back(seen, "Too easy.")).status() == 200
        else => tarek.post_call(Server.exercises.revise(id, change)).status() == 200
      })

      expect worked[2] and not (worked[0] and worked[1])
      live_template = tarek.send(Server.exercises.details(id)).published?.template
      expect if worked[0] { live_template == sharing } else { live_template is none }
    })
  })
}
