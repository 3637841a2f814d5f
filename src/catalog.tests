// A student's screens, from picking an exercise to seeing their score.
import test_tabs { BrowserTab, css }
import server/scenarios { wait }
import ../share/examples
import ../share/formula { evaluate }
import ../share/parser { parse_formula }
import ../share/template { Template }
import ./helpers/publishing { latest, published, republish, submitted }
import ./helpers/samples { reply_to, single, swapped }
import ./helpers/users { editor, joined, tutor }
import ./main { play }
import ./review

with scenarios, test_tabs

fn choose(tab: BrowserTab, label: Str) {
  tab.click(label)
  tab.click("Check my answer")
}

test "the catalog has what's published, by topic or by search" {
  play(() => {
    (tarek, eman, tab) = (tutor(), editor(), joined("salma").open_tab("/"))
    expect tab.has_text(css(".empty"), "Nothing has been published yet.")
    _ = (
      published(tarek, eman),
      published(tutor("hany"), eman, Template { ..single, title: "Halves", topic: :fractions }),
    )
    _ = submitted(tarek, examples.sale_price)

    tab.reload()
    expect tab.texts(css(".offer h2")) == ["Halves", "Sharing bread"]
    expect tab.texts(css(".byline")) == ["1 question · hany", "3 questions · tarek"]
    expect tab.texts(css(".sample"))[0] == "Share 5 loaves among 2 people."
    tab.click("Fractions")
    expect tab.texts(css(".offer h2")) == ["Halves"]
    tab.click("All")
    tab.type("Search by title or tutor", "TAREK")
    expect tab.texts(css(".offer h2")) == ["Sharing bread"]
  })
}

test "a student works through a round, across a reload, and sees how they did" {
  play(() => {
    _ = published(tutor(), editor())
    tab = joined("salma").open_tab("/")
    tab.click("Start Sharing bread")
    for number in 1..=3 {
      expect tab.is_visible("Question {number} of 3") and tab.is_disabled("Check my answer")
      expect tab.is_focused(css(".wording"))
      label = reply_to(tab.texts(css(".wording"))[0])
      choose(tab, label)
      expected = if label == "12" { "Not quite. You multiplied by 3." } else { "That's right!" }
      expect tab.texts(css(".outcome")) == [expected]
      match number {
        1 => tab.click("Next question")
        2 => tab.reload()
        else => tab.click("See how I did")
      }
    }

    expect tab.texts(css(".score")) == ["2 out of 3"] and tab.has_text(css(".praise"), "Good work.")
    expect tab.count(css(".track .is-right")) == 2 and tab.count(css(".track .is-wrong")) == 1
    expect tab.texts(css(".is-wrong .value")) == ["12"]
    expect tab.texts(css(".is-right .value")).sorted() == ["4 / 3", "5 / 2", "5 / 3"]
    expect tab.texts(css(".solution")).sorted()
      == ["4 ÷ 3 = 4 / 3", "5 ÷ 2 = 5 / 2", "5 ÷ 3 = 5 / 3"]
    tab.click("Practice again")
    expect tab.is_visible("Question 1 of 3") and tab.count(css(".score")) == 0
  })
}

test "a question that's on the screen while its exercise is revised is marked as it was shown" {
  play(() => {
    (tarek, eman) = (tutor(), editor())
    id = published(tarek, eman, single)
    tab = joined("salma").open_tab("/")
    tab.click("Start Sharing bread")
    republish(tarek, eman, id, swapped)
    choose(tab, "5/2")
    expect tab.texts(css(".outcome")) == ["That's right!"]
    expect tab.has_text(css(".alert"), "has been revised since you began")
  })
}

test "an answer is marked once, whatever the network does" {
  play(() => {
    _ = published(tutor(), editor(), single)
    tab = joined("salma").open_tab("/")
    tab.click("Start Sharing bread")
    tab.set_network(each(:lost_request(1), :lost_reply(1), :repeat(5s)))
    choose(tab, "3")
    wait(45s)
    expect tab.texts(css(".outcome")) == ["Not quite. You subtracted."]
    expect not tab.has_text(css("body"), "already answered")
  })
}

test "a screen that's out of date says what has happened" {
  play(() => {
    (eman, salma) = (editor(), joined("salma"))
    id = published(tutor(), eman, single)
    (laptop, home) = (salma.open_tab("/"), salma.open_tab("/", browser: "tablet"))
    laptop.click("Start Sharing bread")
    phone = salma.open_tab(laptop.address(), browser: "phone")
    choose(laptop, "10")
    choose(phone, "5/2")
    expect phone.has_text(css("body"), "your first answer stands")
    expect phone.texts(css(".is-wrong .value")) == ["10"]

    eman.send(Server.review.withdraw(latest(eman, id), "Too easy."))
    home.click("Start Sharing bread")
    expect home.has_text(css("body"), "This exercise is no longer published.")
  })
}

test "no explanation reaches the browser until the question has been answered" {
  play(() => {
    _ = published(tutor(), editor(), Template { ..single, solution: "Halve it." })
    tab = joined("salma").open_tab("/")
    tab.click("Start Sharing bread")
    for secret in ["Halve it.", "You multiplied", "You subtracted"] {
      expect not tab.received_text().contains(secret)
    }

    choose(tab, "3")
    expect tab.received_text().contains("Halve it.")
  })
}

test "the deepest formulas that are accepted can be saved, read back and drawn" {
  play(() => {
    wording: Text = "[{"1/".repeat(15)}b], [{"-".repeat(15)}a]"
    _ = published(tutor(), editor(), Template { ..single, wording, solution: wording })
    tab = joined("salma").open_tab("/")
    tab.click("Start Sharing bread")
    scenarios.kill()
    scenarios.start([])
    tab.reload()
    choose(tab, "5/2")
    expect tab.count(css(".solution .stacked")) == 15
  })
}

// The page's text, which is all that a screen reader gets. Here a is 5 and b is 2.
fn read_aloud(wording: Str) -> List<Text> {
  _ = published(tutor(), editor(), Template { ..single, wording, conditions: "a = 5, b = 2" })
  tab = joined("salma").open_tab("/")
  tab.click("Start Sharing bread")
  tab.texts(css(".wording .math")).map(text => text.replace(" ", ""))
}

test "a screen reader is told where a fraction's top and bottom end" {
  play(() => { expect read_aloud("[(a + 1)/(b + 1)]") == ["(5+1)/(2+1)"] })
}

test "any formula is read aloud as one that has the same value" {
  is_left = each(true, false)
  signs: [Str] = ["+", "-", "*", ":", "/", "^"]
  typed = signs.flat_map(outer => signs.map(inner => {
    Text(if is_left { "(6{inner}3){outer}2" } else { "3{outer}(4{inner}2)" })
  }))

  play(() => {
    heard = read_aloud("[{typed.join("], [")}]")
    expect heard.size == typed.size
    for index, text in typed {
      expect evaluate(parse_formula(heard[index], []), []) == evaluate(parse_formula(text, []), [])
    }
  })
}

test "a student practices in Arabic, from right to left" {
  play(() => {
    _ = published(tutor(), editor(), Template {
      ..examples.triangle_area,
      conditions: "ق = ١٠، ع = ٧",
    })

    tab = joined("salma").open_tab("/")
    tab.click("العربية")
    tab.click("ابدأ مساحة المثلث")
    expect tab.attribute(css(".question"), "dir") == "rtl"
    expect tab.texts(css(".wording")) == ["مثلث طول قاعدته ١٠ سم وارتفاعه ٧ سم. ما مساحته؟"]
    tab.click("٣٥ سم²")
    tab.click("صحّح إجابتي")
    expect tab.texts(css(".outcome")) == ["إجابة صحيحة!"]
  })
}

test "a round has ten questions, and isn't a best score until it's finished" {
  play(() => {
    _ = published(tutor(), editor(), examples.sale_price)
    tab = joined("salma").open_tab("/")
    tab.click("Start Price after a discount")
    expect tab.is_visible("Question 1 of 10")
    choose(tab, css(".pick:first-child input"))
    tab.click("Practice")
    expect tab.count(css(".best")) == 0
    tab.click("Continue Price after a discount")
    expect tab.is_visible("Question 2 of 10")
  })
}
