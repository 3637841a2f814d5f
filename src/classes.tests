import tasks
import server/scenarios { TestClient }
import ./helpers/classroom { class_of, code_of }
import ./helpers/users { editor, invited, joined, signed_in, tutor }
import ./main { play }
import ./membership

with scenarios

fn names_in(teacher: TestClient, id: Str) -> List<Text> {
  teacher.send(Server.classes.register(id)).members.map(it => it.name).sorted()
}

test "people join by a class's current code, in capitals or not" {
  play(() => {
    (tarek, salma, omar) = (tutor(), joined("salma"), joined("omar"))
    id = class_of(tarek, [])
    first = code_of(tarek, id)
    expect first.size == 8 and first != code_of(tarek, class_of(tarek, []))

    shown = salma.send(Server.membership.invitation(first.lower_ascii()))
    expect (shown.name, shown.tutor) == ("Prep 1", "tarek") and names_in(tarek, id).is_empty()
    for _ in 0..2 { salma.send(Server.membership.join(first.lower_ascii())) }
    expect names_in(tarek, id) == ["salma"]

    tarek.send(Server.classes.replace_code(id))
    refusals = [first, "ABCD2345", ""].map(code => omar.post_call(Server.membership.join(code)))
    expect refusals.all(it => it.status() == 404 and it.body == refusals[0].body)
    expect omar.send(Server.membership.invitation(first)) fails e and e.kind is :not_found
    omar.send(Server.membership.join(" {code_of(tarek, id)} "))
    expect names_in(tarek, id) == ["omar", "salma"]

    expect tarek.send(Server.membership.join(code_of(tarek, id))) fails e
      and e.message.contains("your own")
    expect salma.send(Server.classes.create("Mine")) fails e and e.kind is :forbidden
  })
}

test "a code has eight capitals and digits, and none of I, O, 0 and 1" {
  set_time_limit(2m)
  play(() => {
    tarek = tutor()
    for _ in 0..200 {
      code = code_of(tarek, class_of(tarek, []))
      expect code.size == 8 and code.chars.all(char => char is 'A'..='Z' | '0'..='9')
      expect not code.chars.any(char => char is 'I' | 'O' | '0' | '1')
    }
  })
}

test "a class's name may have 100 letters, even in Arabic, and no more" {
  play(() => {
    tarek = tutor()
    for (letters, status) in [(100, 200), (101, 400)] {
      body = "\{\"name\":\"{"س".repeat(letters)}\"}"
      expect tarek.post("/_calls/classes/create", body).status() == status
    }

    expect tarek.send(Server.classes.taught()).map(it => it.name) == ["س".repeat(100)]
  })
}

test "a class holds 200, even if several ask for its last place at once" {
  set_time_limit(5m)
  play(() => {
    (tarek, people) = (tutor(), List.filled_by(202, number => joined("student{number}")))
    id = class_of(tarek, people[3..])
    code = code_of(tarek, id)
    got_in = tasks.map_index(3, at => people[at].post_call(Server.membership.join(code)).status())
    expect got_in.count(status => status == 200) == 1 and names_in(tarek, id).size == 200

    refused = people[got_in.find_where(status => status != 200) else never]
    expect refused.send(Server.membership.join(code)) fails e and e.message.contains("full")
    people[3].send(Server.membership.join(code))  // A member takes no second place.
    people[3].send(Server.membership.leave(id))
    refused.send(Server.membership.join(code))
    expect tarek.send(Server.classes.taught()).map(class => class.members) == [200]
  })
}

test "a tutor renames a class, removes a member, and deletes it" {
  play(() => {
    (tarek, (salma, salma_id), eman) = (tutor(), invited("salma"), editor())
    (id, other) = (class_of(tarek, [salma, eman]), class_of(tarek, [salma], "Prep 2"))
    code = code_of(tarek, id)
    _ = tarek.send(Server.classes.rename(id, Edit.of("Prep 1", "Prep 1A")))
    expect salma.send(Server.membership.joined()).map(it => it.name) == ["Prep 1A", "Prep 2"]

    tarek.send(Server.classes.remove_member(id, salma_id))
    expect names_in(tarek, id) == ["eman"] and names_in(tarek, other) == ["salma"]

    tarek.send(Server.classes.delete(id))
    expect tarek.send(Server.classes.taught()).map(it => it.name) == ["Prep 2"]
    expect eman.send(Server.membership.joined()).is_empty()
    expect salma.send(Server.membership.join(code)) fails e and e.kind is :not_found
  })
}

test "an editor and an admin have classes of their own, and no say in anyone else's" {
  play(() => {
    (tarek, (salma, salma_id)) = (tutor(), invited("salma"))
    id = class_of(tarek, [salma])
    for other in [tutor("hoda"), editor(), signed_in("admin")] {
      other.send(Server.membership.join(code_of(tarek, id)))
      own = class_of(other, [])
      expect other.send(Server.classes.taught()).map(it => it.id) == [own]
      for reply in [
        other.post_call(Server.classes.register(id)),
        other.post_call(Server.classes.rename(id, Edit.of("Prep 1", "Mine"))),
        other.post_call(Server.classes.replace_code(id)),
        other.post_call(Server.classes.remove_member(id, salma_id)),
        other.post_call(Server.classes.delete(id)),
      ] {
        expect reply.status() == 404
      }
    }
  })
}
