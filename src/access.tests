import server/access_test { Customer }
import server/scenarios { anonymous }
import server/two_worlds
import ../share/helpers { sharing }
import ../share/template { Template }
import ./assignments
import ./exercises
import ./helpers/classroom { class_of, code_of, set_for_tomorrow }
import ./helpers/publishing { latest, published }
import ./helpers/users { editor, invited, joined, signed_in, tutor }
import ./main { play }
import ./membership
import ./people
import ./practice
import ./review
import ./worksheet

// This fails if a user can see or change what's another's, or use what's only for staff. It finds
// each export by itself, and the list is what the app is meant to share.
test "each route keeps users apart" with scenarios {
  set_time_limit(5m)
  access_test.run(play, set_up_users, [
    :shared("/_calls/account/join"),
    :shared("/_calls/reset/*"),
    :shared_reply("/_calls/catalog/offers"),
    :shared_reply("/_calls/exercises/may_write"),  // It returns nothing.
    :shared_input("/_calls/practice/start", "exercise_id"),
    :shared_input("/_calls/homework/set", "exercise_id"),
    :shared_input("/_calls/membership/*", "code"),  // A code works for whoever has it.
  ])
}

// The test above lets a `:shared` route send anything. This one plays a scene twice, changing only
// a secret, and fails if any route then sends an outsider something different.
test "only an admin can tell what a member's email address is" with scenarios {
  set_time_limit(5m)
  two_worlds.run(play, worlds => {
    (admin, (bo, _)) = (signed_in("admin"), invited("bo"))
    _ = worlds.secretly_either(
      owner: admin,
      outsiders: [bo, anonymous()],
      () => admin.post_call(Server.people.invite("Ann", "ann@example.com", :student)),
      () => admin.post_call(Server.people.invite("Ann", "amy@example.com", :student)),
    )
  })
}

test "another student can't tell how Salma answered" with scenarios {
  set_time_limit(5m)
  two_worlds.run(play, worlds => {
    (salma, omar) = (joined("salma"), joined("omar"))
    on_offer = published(tutor(), editor())
    id = salma.send(Server.practice.start(on_offer))
    _ = worlds.secretly_either(
      owner: salma,
      outsiders: [omar, anonymous()],
      () => salma.post_call(Server.practice.answer(id, 0, 0)),
      () => salma.post_call(Server.practice.answer(id, 0, 1)),
    )

    // It has too many inputs for every combination to be tried.
    _ = omar.post_call(Server.worksheet.sheet(on_offer, 1, 5))
  })
}

test "a student can't tell how the answer's formula was written" with scenarios {
  set_time_limit(5m)
  two_worlds.run(play, worlds => {
    (tarek, eman, salma) = (tutor(), editor(), joined("salma"))
    _ = worlds.secretly_either(
      owner: tarek,
      outsiders: [salma, anonymous()],
      () => tarek.post_call(Server.exercises.create(sharing)),
      () => tarek.post_call(Server.exercises.create(Template { ..sharing, answer: "a : b" })),
    )

    seen = latest(tarek, tarek.send(Server.exercises.mine())[0].id)
    tarek.send(Server.exercises.submit(seen))
    eman.send(Server.review.publish(seen))
    _ = salma.send(Server.practice.start(seen.value.id))
  })
}

test "a student can't tell how a question that they haven't answered is explained" with scenarios {
  set_time_limit(5m)
  two_worlds.run(
    play,
    worlds => {
      (tarek, eman, salma) = (tutor(), editor(), joined("salma"))
      var reworded = Template { ..sharing, solution: "Divide." }
      reworded.mistakes[0].feedback = "Don't multiply."
      _ = worlds.secretly_either(
        owner: tarek,
        outsiders: [salma],
        () => tarek.post_call(Server.exercises.create(sharing)),
        () => tarek.post_call(Server.exercises.create(reworded)),
      )

      seen = latest(tarek, tarek.send(Server.exercises.mine())[0].id)
      tarek.send(Server.exercises.submit(seen))
      eman.send(Server.review.publish(seen))
      id = salma.send(Server.practice.start(seen.value.id))
      expect salma.send(Server.practice.answer(id, 0, 3)) fails e and e.kind is :invalid
    },
    except: ["POST /_calls/practice/answer"],
  )  // An answer that's accepted is meant to tell.
}

test "nobody but its tutor can tell how Salma answered her homework, nor he once she has left"
    with scenarios {
  set_time_limit(5m)
  has_left = each(false, true)
  two_worlds.run(play, worlds => {
    (hoda, salma, omar) = (tutor("hoda"), joined("salma"), joined("omar"))
    class_id = class_of(hoda, [salma, omar])
    id = set_for_tomorrow(hoda, class_id, published(tutor(), editor()), 2)
    round_id = salma.send(Server.assignments.start(id))
    _ = worlds.secretly_either(
      owner: salma,
      outsiders: if has_left { [hoda] } else { [omar] },
      () => salma.post_call(Server.practice.answer(round_id, 0, 0)),
      () => salma.post_call(Server.practice.answer(round_id, 0, 1)),
    )

    if has_left { salma.send(Server.membership.leave(class_id)) }
  })
}

test "her class's tutor can't tell whether Salma practices" with scenarios {
  set_time_limit(5m)
  two_worlds.run(play, worlds => {
    (hoda, salma) = (tutor("hoda"), joined("salma"))
    on_offer = published(tutor(), editor())
    id = set_for_tomorrow(hoda, class_of(hoda, [salma]), on_offer, 2)
    salma.send(Server.practice.answer(salma.send(Server.assignments.start(id)), 0, 0))
    _ = worlds.secretly(owner: salma, outsiders: [hoda], () => {
      salma.post_call(Server.practice.answer(salma.send(Server.practice.start(on_offer)), 0, 0))
    })
  })
}

test "a member can't tell who else is in their class" with scenarios {
  set_time_limit(5m)
  two_worlds.run(play, worlds => {
    (hoda, salma, omar) = (tutor("hoda"), joined("salma"), joined("omar"))
    code = code_of(hoda, class_of(hoda, [omar]))
    _ = worlds.secretly(
      owner: salma,
      outsiders: [omar],
      () => salma.post_call(Server.membership.join(code)),
    )
  })
}

// This is called for each of two users, on one server.
fn set_up_users(name: Str) -> Customer {
  (student, signed_out, admin) =
    (joined("student-{name}"), joined("old-{name}"), signed_in("admin"))
  expect signed_out.post("/_calls/sign_out", "").status() == 204
  ((teacher, _), (leaver, leaver_id)) = (invited(name, :tutor), invited("left-{name}", :editor))
  _ = teacher.send(Server.exercises.create(Template { ..sharing, title: name }))
  on_offer = published(teacher, admin, Template { ..sharing, title: name })
  for person in [copy teacher, copy student] {
    round_id = person.send(Server.practice.start(on_offer))
    person.send(Server.practice.answer(round_id, 0, 0))
  }

  class_id = class_of(teacher, [student], "Class of {name}")
  _ = student.send(Server.membership.invitation(code_of(teacher, class_id)))
  homework_id = set_for_tomorrow(teacher, class_id, on_offer, 2)
  student.send(Server.practice.answer(student.send(Server.assignments.start(homework_id)), 0, 0))
  _ = set_for_tomorrow(leaver, class_of(leaver, [teacher], "Staff room of {name}"), on_offer, 2)
  Customer {
    people: [teacher, copy student],
    staff: [copy admin],
    staff_only: ["/_calls/people/*", "/_calls/review/*"],
    refused: [
      (signed_out, "/_calls/account/me"),
      (
        student,
        "/_calls/exercises/* /_calls/worksheet/* /_calls/classes/* /_calls/homework/* /_calls/markbook/* /_calls/mistakes/*",
      ),
    ],
    leavers: [(leaver, admin.new_call(Server.people.set_disabled(leaver_id, true)))],
  }
}
