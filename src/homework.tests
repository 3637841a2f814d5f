import test_tabs { css }
import time
import server/scenarios { stored_rows }
import ../share/examples
import ./classes
import ./helpers/classroom { class_of, from_now, set_for_tomorrow }
import ./helpers/publishing { publish_again, published, republish, submitted, withdraw }
import ./helpers/samples { harder_tables, times_tables }
import ./helpers/users { editor, in_cairo, tutor }
import ./main { play }

with scenarios

test "homework is 1 to 30 of a published exercise's questions, and is due in the future" {
  play(() => {
    (tarek, eman) = (tutor(), editor())
    (class_id, tables) = (class_of(tarek, []), published(tarek, eman, times_tables))
    large = published(tarek, eman, examples.sale_price)
    for (exercise_id, size, status) in [
      (tables, 0, 400), (tables, 1, 200), (tables, 12, 200), (tables, 13, 400),
      (large, 30, 200), (large, 31, 400), (submitted(tarek), 1, 404),
    ] {
      ids = "\"class_id\":\"{class_id}\",\"exercise_id\":\"{exercise_id}\""
      body = "\{{ids},\"size\":{size},\"due\":\"{from_now(24h)}\"}"
      expect tarek.post("/_calls/homework/set", body).status() == status
    }

    expect tarek.send(Server.homework.set(class_id, tables, 5, from_now(-1m))) fails e
      and e.message.contains("future")
    _ = tarek.send(Server.homework.set(class_id, tables, 5, from_now(1m)))
    expect tarek.send(Server.homework.of_class(class_id)).map(it => it.size) == [5, 1, 12, 30]
  })
}

test "only a class's tutor sets, lists or cancels its homework" {
  play(() => {
    (tarek, eman) = (tutor(), editor())
    (class_id, tables) = (class_of(tarek, [eman]), published(tarek, eman, times_tables))
    id = set_for_tomorrow(tarek, class_id, tables)
    expect set_for_tomorrow(eman, class_id, tables) fails e and e.kind is :not_found
    expect eman.send(Server.homework.of_class(class_id)) fails e and e.kind is :not_found
    expect eman.send(Server.homework.cancel(id)) fails e and e.kind is :not_found
    tarek.send(Server.homework.cancel(id))
    expect tarek.send(Server.homework.of_class(class_id)).is_empty()
  })
}

test "withdrawing an exercise withdraws its homework of every revision for good, and no other" {
  play(() => {
    (tarek, eman) = (tutor(), editor())
    (class_id, tables) = (class_of(tarek, []), published(tarek, eman, times_tables))
    _ = set_for_tomorrow(tarek, class_id, tables)
    republish(tarek, eman, tables, harder_tables)
    _ = set_for_tomorrow(tarek, class_id, tables)
    _ = set_for_tomorrow(tarek, class_id, published(tarek, eman), 3)

    withdraw(eman, tables)
    publish_again(tarek, eman, tables)
    _ = set_for_tomorrow(tarek, class_id, tables)
    expect tarek.send(Server.homework.of_class(class_id)).map(it => it.is_withdrawn)
      == [true, true, false, false]
  })
}

test "a revision's set is kept once, for as long as any homework can be dealt from it" {
  play(() => {
    (tarek, eman) = (tutor(), editor())
    tables = published(tarek, eman, times_tables)
    (first, second) = (class_of(tarek, []), class_of(tarek, []))
    id = set_for_tomorrow(tarek, first, tables)
    for _ in 0..2 { _ = set_for_tomorrow(tarek, second, tables) }
    expect stored_rows("set_editions").size == 1
    tarek.send(Server.homework.cancel(id))
    expect stored_rows("set_editions").size == 1
    tarek.send(Server.classes.delete(second))
    expect stored_rows("set_editions").is_empty() and stored_rows("homework").is_empty()

    _ = set_for_tomorrow(tarek, first, tables)
    withdraw(eman, tables)
    expect stored_rows("set_editions").is_empty()
  })
}

test "a tutor sets homework in their own time zone, sees why it's withdrawn, and cancels it"
    with test_tabs {
  play(() => {
    (tarek, eman, hoda) = (tutor(), editor(), tutor("hoda"))
    (tables, _) = (published(tarek, eman, times_tables), published(tarek, eman, times_tables))
    _ = published(tarek, eman)
    class_id = class_of(hoda, [])
    tab = in_cairo(hoda, "/classes/{class_id}")
    expect tab.is_visible("You haven't set this class any homework.")
    tab.click("Set homework")
    tab.type("Exercise", "times")
    expect tab.texts(css("[role=option]")) == List.filled(2, "Times tables — tarek (12 questions)")
    tab.click(css("[role=option]:last-child"))
    for (size, due, refusal) in [
      ("0", "2027-03-07T18:00", "Choose from 1 to 30 questions."),
      ("13", "2027-03-07T18:00", "This exercise doesn't have that many questions."),
      ("12", "2027-03-01T10:59", "Choose a time in the future."),
    ] {
      tab.type("How many questions", size)
      tab.type(css("[name=due]"), due)
      tab.click("Set it")
      expect tab.texts(css(".field-error")) == [refusal]
    }

    tab.type(css("[name=due]"), "2027-03-07T18:00")
    tab.click("Set it")
    expect tab.texts(css(".set-title, .set-due")) == ["Times tables", "Mar 7, 2027, 6:00 PM"]
    expect hoda.send(Server.homework.of_class(class_id))[0].due
      == time.parse("2027-03-07T16:00:00Z")

    withdraw(eman, tables)
    tab.reload()
    expect tab.has_text(css(".why"), "An editor has withdrawn this exercise")
    tab.click("Cancel Times tables")
    tab.click("Cancel the homework")
    expect tab.is_visible("You haven't set this class any homework.")
  })
}
