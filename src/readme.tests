// Follows README.md's example, from an empty server to a marked answer.
import test_tabs { BrowserTab, css, open_tab }
import server/scenarios { checkpoint, wait }
import ./helpers/users { join_by_form, mailed_code, sign_in_by_form }
import ./main { play }

with scenarios, test_tabs

const readme: Str = embed "../README.md"

fn sign_out(tab: BrowserTab) {
  tab.click("Your account")
  tab.click("Sign out")
}

// It types what README.md's table has for this field.
fn fill_in(tab: BrowserTab, field: Str) {
  (_, some(rest)) = readme.cut_text("| {field} | `") else panic("README.md has that field")
  tab.type(field, rest.cut('`').0)
}

fn expect_as_told(tab: BrowserTab, text: Str) {
  expect readme.contains(text) and tab.screen().contains(text)
}

fn invite_tarek(tab: BrowserTab) {
  since = checkpoint()
  tab.click("People")
  tab.type("Their name", "Tarek")
  tab.type("Their email", "tarek@example.com")
  tab.type("Their role", "Tutor")
  tab.click("Invite")
  sign_out(tab)
  tab.visit("/reset#{mailed_code("tarek", since)}")
  tab.type("Password", "a-password")
  tab.click("Set password")
  tab.click("Sign in with it")
}

fn write_the_exercise(tab: BrowserTab) {
  tab.click("My exercises")
  tab.click("New exercise")
  for field in ["Title", "Wording", "Answer", "Worked solution"] { fill_in(tab, field) }
  for row in 1..=2 {
    fill_in(tab, "Wrong choice {row}")
    fill_in(tab, "Feedback {row}")
  }

  expect readme.contains("`a` from `4` to `9`, and `b` from `0` to `3`")
  for (blank, low, high) in [(1, "4", "9"), (2, "0", "3")] {
    tab.type("Blank {blank} from", low)
    tab.type("Blank {blank} to", high)
  }

  wait(1s)
}

test "README.md's example runs as it's shown" {
  play(() => {
    tab = open_tab("/")
    sign_in_by_form(tab, "admin", "a-password")
    invite_tarek(tab)
    sign_in_by_form(tab, "tarek", "a-password")
    write_the_exercise(tab)
    expect_as_told(tab, "11 usable questions")
    expect_as_told(tab, "24 combinations tried, 13 held back")
    expect tab.texts(css(".outcome"))[1..] == [
      "Answer divides by zero 6",
      "Answer and Wrong choice 1 are equal 6",
      "Answer and Wrong choice 2 are equal 1",
    ]
    tab.click("Save draft")
    tab.click("Send for review")
    sign_out(tab)

    sign_in_by_form(tab, "admin", "a-password")
    tab.click("Review")
    tab.click("Read Sharing bread")
    tab.click("Publish 11 questions")
    sign_out(tab)

    join_by_form(tab, "salma")
    tab.click("Practice")
    tab.click("Start Sharing bread")
    wording = copy tab.texts(css(".wording"))[0]
    [a, b] = wording.words().list().filter_map(word => word.to_int()) else panic("it has two")
    expect wording == "Share {a} loaves among {b} people. How many does each get?"
    expect tab.is_visible("Question 1 of 10")
    tab.click("{a * b}")
    tab.click("Check my answer")
    expect tab.texts(css(".outcome")) == ["Not quite. You multiplied."]
    expect tab.count(css(".choice.is-right")) == 1 and tab.has_text(css(".solution"), "{a} ÷ {b} =")
  })
}
