import test_tabs { css }
import server/scenarios
import ../share/examples
import ../share/template { Template }
import ./helpers/publishing { key_of, publish_again, published, republish, submitted, withdraw }
import ./helpers/samples { single, sums, swapped }
import ./helpers/users { editor, joined, tutor }
import ./main { play }

with scenarios

table answer_to(wording: Str) -> Str {
  "Share 4 loaves among 3 people." => "4 / 3"
  "Share 5 loaves among 2 people." => "5 / 2"
  "Share 5 loaves among 3 people." => "5 / 3"
  else                             => "a question that's held back"
}

test "each sheet's key has the letter and value of each answer" with test_tabs {
  play(() => {
    tarek = tutor()
    tab = tarek.open_tab("/exercises/{published(tarek, editor())}")
    tab.click("Worksheet")
    for number in 1..=3 {
      (wordings, key) = (tab.texts(css(".wording")), tab.texts(css(".key li")))
      expect tab.is_visible("Answers to sheet {number}") and Set.of(wordings).size == 3
      for i, wording in wordings {
        expect key[i].ends_with(answer_to(wording))
        expect tab.texts(css(".questions li:nth-child({i + 1}) .option")).has(key[i])
      }

      tab.click("Another sheet")
    }
  })
}

test "only its tutor and the editors get a worksheet, and only once it's published" {
  play(() => {
    (tarek, eman) = (tutor(), editor())
    asking = Server.worksheet.sheet(published(tarek, eman), 7, 2)
    expect tarek.send(asking) == eman.send(asking) and tarek.send(asking).questions.size == 2
    expect joined("salma").send(asking) fails e and e.kind is :forbidden
    expect tutor("hany").send(asking) fails e and e.kind is :not_found
    expect tarek.send(Server.worksheet.sheet(submitted(tarek), 1, 5)) fails e
      and e.kind is :not_found
  })
}

test "a tutor chooses a sheet's size, and another sheet has other questions" with test_tabs {
  play(() => {
    tarek = tutor()
    tab = tarek.open_tab("/exercises/{published(tarek, editor(), examples.sale_price)}/worksheet")
    tab.click("5 questions")
    first = tab.texts(css(".wording"))
    tab.click("Another sheet")
    second = tab.texts(css(".wording"))
    expect first.size == 5 and second.size == 5 and first != second
  })
}

test "the sheet after 999 is sheet 1, of the same size" with test_tabs {
  play(() => {
    tarek = tutor()
    address: Text = "/exercises/{published(tarek, editor(), sums)}/worksheet"
    tab = tarek.open_tab("{address}?number=999&size=5")
    expect tab.texts(css(".leaf hgroup bdi"))[0] == "Sheet 999, revision 1, 5 questions"
    tab.click("Another sheet")
    expect tab.texts(css(".leaf hgroup bdi"))[0] == "Sheet 1, revision 1, 5 questions"
    expect tab.count(css(".wording")) == 5
  })
}

test "a key that's printed after a revision isn't headed like the one before" with test_tabs {
  play(() => {
    (tarek, eman) = (tutor(), editor())
    id = published(tarek, eman, single)
    tab = tarek.open_tab("/exercises/{id}/worksheet")
    earlier = tab.texts(css(".key > :first-child"))
    republish(tarek, eman, id, swapped)
    tab.reload()
    expect tab.texts(css(".key > :first-child")) != earlier
  })
}

test "no two sheets have the same heading, and a key has its own sheet's" with test_tabs {
  play(() => {
    (tarek, eman) = (tutor(), editor())
    tab = tarek.open_tab("/")
    var headings = List<Text>()
    for source in [examples.sale_price, examples.adding_fractions] {
      id = published(tarek, eman, source)
      for is_revised in [false, true] {
        if is_revised {
          republish(tarek, eman, id, Template { ..source, unit: "each" })
        }

        for (number, size) in [(1, 5), (1, 10), (2, 5)] {
          tab.visit("/exercises/{id}/worksheet?number={number}&size={size}")
          [on_sheet, on_key] = tab.texts(css(".leaf > :first-child")) else panic("two pages")
          expect not headings.has(on_sheet) and on_key.ends_with(on_sheet)
          headings.push(on_sheet)
        }
      }
    }
  })
}

// ## Keys

test "each copy and each revision has a key of its own, and keeps it" {
  play(() => {
    (tarek, eman) = (tutor(), editor())
    ids = List.filled_by(10, _ => published(tarek, eman, sums))
    keys = ids.map(id => key_of(tarek, id, 1, 20))
    expect Set.of(keys).size == 10

    sheets = ids.map(id => tarek.send(Server.worksheet.sheet(id, 1, 20)))
    scenarios.kill()
    scenarios.start([])
    for index, id in ids {
      expect tarek.send(Server.worksheet.sheet(id, 1, 20)) == sheets[index]
      withdraw(eman, id)
      publish_again(tarek, eman, id)
      expect tarek.send(Server.worksheet.sheet(id, 1, 20)) == sheets[index]
    }

    republish(tarek, eman, ids[0], Template { ..sums, title: "More sums" })
    expect not keys.has(key_of(tarek, ids[0], 1, 20))
  })
}

// By chance, two of these keys would have 16 letters in common once in about 20,000 tries.
test "no part of a key turns up in another, whatever tells their sheets apart" {
  play(() => {
    (tarek, eman) = (tutor(), editor())
    var seen = Set<Text>()
    for source in [sums, sums, examples.sale_price] {
      id = published(tarek, eman, source)
      for unit in ["each", "in all"] {
        for number in [1, 2, 999] {
          for size in [20, 29, 30] {
            key = key_of(tarek, id, number, size)
            for start in 0..=size - 16 {
              expect not seen.has(key[start..start + 16])
              seen.add(key[start..start + 16])
            }
          }
        }

        republish(tarek, eman, id, Template { ..source, unit })
      }
    }
  })
}

// A heading has the number of questions, and not the size that was asked for.
test "two sheets that have the same heading have the same key" {
  play(() => {
    tarek = tutor()
    id = published(tarek, editor(), Template { ..sums, conditions: "a = 11" })
    expect tarek.send(Server.worksheet.sheet(id, 1, each(20, 30)))
      == tarek.send(Server.worksheet.sheet(id, 1, 10))
  })
}
