import calls { Edit }
import tasks
import test_tabs { css }
import server/scenarios { wait }
import ../share/helpers { sharing }
import ../share/template { Template }
import ./helpers/publishing { latest, published, republish, revise_to, submitted }
import ./helpers/users { editor, tutor }
import ./main { play }

with scenarios

test "the usable set is published, and stays as it is until a revision is published too" {
  play(() => {
    (tarek, eman) = (tutor(), editor())
    id = published(tarek, eman)
    narrower = Template { ..sharing, conditions: "a = 5" }
    revise_to(tarek, id, narrower)
    first = tarek.send(Server.exercises.details(id))
    expect first.status is :draft and first.published?.questions == 3

    republish(tarek, eman, id, narrower)
    second = tarek.send(Server.exercises.details(id))
    expect second.status is :published and second.published?.questions == 2
  })
}

test "an exercise with no usable questions can't be submitted, and a draft can't be published" {
  play(() => {
    (tarek, eman) = (tutor(), editor())
    for answer in ["a +", "a / 0", "b * a"] {
      seen = latest(tarek, tarek.send(Server.exercises.create(Template { ..sharing, answer })))
      expect tarek.send(Server.exercises.submit(seen)) fails e and e.message.contains("no usable")
      expect eman.send(Server.review.publish(seen)) fails e and e.message.contains("hasn't sent")
    }
  })
}

test "a tutor can't act as an editor, and an editor can't publish their own exercise" {
  play(() => {
    (tarek, eman) = (tutor(), editor())
    seen = latest(eman, submitted(eman))
    expect eman.send(Server.review.publish(seen)) fails e and e.message.contains("Another editor")
    expect tarek.send(Server.review.library()) fails e and e.kind is :forbidden
    expect tarek.send(Server.review.publish(seen)) fails e and e.kind is :forbidden
    expect tarek.send(Server.review.send_back(seen, "No.")) fails e and e.kind is :forbidden

    own = latest(tarek, published(tarek, eman))
    expect tarek.send(Server.review.withdraw(own, "No.")) fails e and e.kind is :forbidden
    expect eman.send(Server.exercises.submit(own)) fails e and e.kind is :forbidden
  })
}

test "an editor can't publish or withdraw a revision that they haven't seen" {
  play(() => {
    (tarek, eman) = (tutor(), editor())
    id = submitted(tarek)
    stale = latest(eman, id)
    revise_to(tarek, id, Template { ..sharing, answer: "a + b" })
    tarek.send(Server.exercises.submit(latest(tarek, id)))
    expect eman.send(Server.review.publish(stale)) fails e and e.message.contains("revised since")

    eman.send(Server.review.publish(latest(eman, id)))
    expect eman.send(Server.review.withdraw(stale, "Wrong.")) fails e
      and e.message.contains("A newer revision")
  })
}

test "an editor can't send back a revision that they haven't seen" {
  play(() => {
    (tarek, eman) = (tutor(), editor())
    id = submitted(tarek)
    stale = latest(eman, id)
    revise_to(tarek, id, Template { ..sharing, answer: "a + b" })
    tarek.send(Server.exercises.submit(latest(tarek, id)))
    expect eman.send(Server.review.send_back(stale, "Too easy.")) fails e
      and e.message.contains("revised since")

    waiting = eman.send(Server.exercises.details(id))
    expect waiting.version.revision == 2 and waiting.status is :submitted and waiting.note is none
  })
}

test "a published exercise can only be deleted once it has been withdrawn" {
  play(() => {
    (tarek, eman) = (tutor(), editor())
    id = published(tarek, eman)
    seen = latest(tarek, id)
    expect tarek.send(Server.exercises.submit(seen)) fails e and e.message.contains("already")
    expect tarek.send(Server.exercises.delete(seen)) fails e and e.message.contains("withdraw it")

    eman.send(Server.review.withdraw(seen, "It's off the syllabus."))
    withdrawn = tarek.send(Server.exercises.details(id))
    expect withdrawn.status is :returned and withdrawn.published is none
    expect withdrawn.note?.text == "It's off the syllabus."
    tarek.send(Server.exercises.delete(seen))
  })
}

test "a published exercise that's a draft again can't be deleted, and can be withdrawn" {
  play(() => {
    (tarek, eman) = (tutor(), editor())
    id = published(tarek, eman)
    on_offer = latest(eman, id)
    revise_to(tarek, id, Template { ..sharing, unit: "each" })
    expect tarek.send(Server.exercises.details(id)).status is :draft
    expect tarek.send(Server.exercises.delete(latest(tarek, id))) fails e
      and e.message.contains("withdraw it")

    eman.send(Server.review.withdraw(on_offer, "It's off the syllabus."))
    expect tarek.send(Server.exercises.details(id)).published is none
  })
}

test "when two editors and the author act at once, at most one decision stands" {
  play(() => {
    (tarek, eman, adel) = (tutor(), editor(), editor("adel"))
    id = submitted(tarek)
    (seen, change) = (latest(eman, id), Edit.of(sharing, Template { ..sharing, answer: "a + b" }))
    simulate(only: [], () => {
      worked = tasks.map_index(3, turn => match turn {
        0 => eman.post_call(Server.review.publish(seen)).status() == 200
        1 => adel.post_call(Server.review.send_back(seen, "Too easy.")).status() == 200
        else => tarek.post_call(Server.exercises.revise(id, change)).status() == 200
      })

      expect worked[2] and not (worked[0] and worked[1])
      live_template = tarek.send(Server.exercises.details(id)).published?.template
      expect if worked[0] { live_template == sharing } else { live_template is none }
    })
  })
}

test "a revision that's saved while an exercise is being checked isn't sent for review" {
  play(() => {
    tarek = tutor()
    id = tarek.send(Server.exercises.create(sharing))
    (seen, change) = (latest(tarek, id), Edit.of(sharing, Template { ..sharing, answer: "a / 0" }))
    simulate(only: [], () => {
      worked = tasks.map_index(2, turn => match turn {
        0 => tarek.post_call(Server.exercises.submit(seen)).status() == 200
        else => tarek.post_call(Server.exercises.revise(id, change)).status() == 200
      })

      expect worked[1] and tarek.send(Server.exercises.details(id)).status is :draft
    })
  })
}

// ## Through the page

test "an exercise goes to an editor, back to its tutor, and out to students" with test_tabs {
  play(() => {
    (tarek, desk) = (tutor(), editor().open_tab("/review"))
    study = tarek.open_tab("/exercises/{tarek.send(Server.exercises.create(sharing))}")
    expect desk.is_visible("Nothing is waiting.")
    study.click("Send for review")
    wait(3s)
    desk.click("Read Sharing bread")
    desk.click("Send back…")
    desk.type("Note for the tutor", "Leave out the fours.")
    desk.click("Send back")
    wait(3s)
    expect study.texts(css(".note")) == ["Note from eman: Leave out the fours."]

    study.click("Revise")
    study.type("Blank 1 from", "5")
    study.click("Save draft")
    study.click("Send for review")
    desk.click("Review")
    desk.click("Read Sharing bread")
    desk.click("Publish 2 questions")
    wait(3s)
    expect study.is_visible("Students get 2 questions from revision 2.")
    expect study.count(css(".note")) == 0 and not study.is_visible("Withdraw…")
    study.click("My exercises")
    expect study.texts(css("td .status, .on-offer")) == ["Published", "2 questions"]

    desk.click("Withdraw…")
    desk.type("Note for the tutor", "It's off the syllabus.")
    desk.click("Withdraw")
    wait(3s)
    expect study.texts(css("td .status, .on-offer")) == ["Sent back", "—"]
  })
}

test "the longest wait comes first, and a revision shows what it changes" with test_tabs {
  play(() => {
    (tarek, eman) = (tutor(), editor())
    id = published(tarek, eman)
    _ = submitted(tarek, Template { ..sharing, title: "Waiting longest" })
    wait(1m)
    revise_to(tarek, id, Template { ..sharing, title: "Sharing dates" })
    tarek.send(Server.exercises.submit(latest(tarek, id)))

    desk = eman.open_tab("/review")
    expect desk.texts(css(".waiting strong")) == ["Waiting longest", "Sharing dates"]
    desk.click("Read Sharing dates")
    expect desk.is_visible("Students get 3 questions from revision 1.")
    expect desk.has_text(css("del"), "bread") and desk.has_text(css("ins"), "dates")

    // Withdrawing the old revision leaves the new one waiting.
    desk.click("Withdraw…")
    desk.type("Note for the tutor", "A better one is coming.")
    desk.click("Withdraw")
    expect desk.count(css(".on-offer")) == 0 and desk.is_visible("In review")
  })
}

test "Publish is stopped once if the exercise was revised while it was open" with test_tabs {
  play(() => {
    tarek = tutor()
    id = submitted(tarek)
    desk = editor().open_tab("/exercises/{id}")
    revise_to(tarek, id, Template { ..sharing, unit: "each" })
    wait(3s)
    tarek.send(Server.exercises.submit(latest(tarek, id)))
    wait(3s)

    desk.click("Publish 3 questions")
    expect tarek.send(Server.exercises.details(id)).published is none
    expect desk.has_text(css("body"), "has changed since")
    desk.click("Publish 3 questions")
    expect desk.is_visible("Students get 3 questions from revision 2.")
  })
}

test "zero isn't allowed until the tutor ticks it, and the editor sees that" with test_tabs {
  play(() => {
    (tarek, eman, setting) = (tutor(), editor(), "Allow zero in the question")
    study = tarek.open_tab("/exercises/new")
    expect not study.is_checked(setting)

    id = published(tarek, eman)
    desk = eman.open_tab("/exercises/{id}?tab=source")
    expect desk.texts(css(".template > *")).join(": ").ends_with("{setting}: No")

    study.visit("/exercises/{id}/edit")
    study.click(setting)
    study.click("Save draft")
    study.click("Send for review")
    wait(3s)
    expect desk.texts(css(".template > *")).join(": ").ends_with("{setting}: Yes")
    expect desk.has_text(css("del"), "No") and desk.has_text(css("ins"), "Yes")
  })
}
