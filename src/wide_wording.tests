// What a student can reach when an exercise is wider than their screen. These need Chromium.
import test_tabs { BoundingBox, BrowserTab, css }
import server/scenarios
import ../share/examples { blank, mistake }
import ../share/template { Language, Template }
import ./helpers/classroom { class_of, set_for_tomorrow }
import ./helpers/publishing { published }
import ./helpers/users { editor, joined, tutor }
import ./main { play }

with scenarios, test_tabs

const long_line = Template {
  title: "A long line",
  wording: `{a} + {b} = ` + "_".repeat(50),
  blanks: [blank(1, "a", 150, 150), blank(2, "b", 151, 151)],
  answer: "a + b",
  mistakes: [mistake(1, "a", ""), mistake(2, "b", ""), mistake(3, "a * b", "")],
}

const mean = "(a + b + 152 + 147 + 160 + 155 + 149 + 158)/8"
const long_fraction = Template { ..long_line, title: "The mean", wording: "Work out [{mean}]" }

fn is_within(inner: BoundingBox, outer: BoundingBox) -> Bool {
  outer.x <= inner.x and inner.x + inner.width <= outer.x + outer.width
}

fn fit_the_screen(tab: BrowserTab, selector: Str, width: Int) -> Bool {
  screen = BoundingBox { x: 0.0, y: 0.0, width: F64(width), height: 0.0 }
  tab.bounding_boxes(css(selector)).all(box => is_within(box, screen))
}

// Starts a round of the only exercise that there is.
fn start(source: Template, width: Int, language: Str) -> BrowserTab {
  _ = published(tutor(), editor(), source)
  tab = joined("salma").open_tab("/?lang={language}")
  tab.resize(width, 800)
  expect is_within(tab.bounding_box(css(".offer button")), tab.bounding_box(css(".offer")))
  expect fit_the_screen(tab, ".offer", width)
  tab.click(css(".offer button"))
  tab
}

test "a wide exercise can be started, and its choices are on the screen" {
  set_time_limit(2m)
  (source, width, language) = (each(long_line, long_fraction), each(360, 1280), each("en", "ar-EG"))
  play(() => {
    expect fit_the_screen(start(source, width, language), ".choice", width)
  })
}

test "the end of a wide fraction can be scrolled into view" {
  set_time_limit(2m)
  (width, language) = (each(360, 1280), each("en", "ar-EG"))
  play(() => {
    tab = start(long_fraction, width, language)
    tab.scroll_by(css(".wording"), 2000.0, 0.0)
    expect is_within(
      tab.bounding_box(css(".digits", text: "158")),
      tab.bounding_box(css(".wording")),
    )
    expect fit_the_screen(tab, ".wording", width)
  })
}

// Each field is far wider than a phone, and has nowhere to break.
fn widest(language: Language, is_math: Bool) -> Template {
  text = if is_math { "[({"88888888+".repeat(11)}a)/b]" } else { "W".repeat(200) }
  Template {
    ..long_line,
    title: "W".repeat(80),
    language,
    wording: "{text}, {text}",
    solution: "{text}, {text}",
    unit: "W".repeat(20),
    answer: "888888887/888888888",
    mistakes: [mistake(1, "-888888887/2", text)],
    style: if is_math { :fraction } else { :rounded_3 },
    allows_negatives: true,
  }
}

fn expect_all_in_reach(tab: BrowserTab, boxes: Str, width: Int) {
  expect not tab.overflows_horizontally(css("html"))
  expect fit_the_screen(tab, "{boxes}, main button, main .button", width)
  expect not tab.overflows_horizontally(css(boxes))
}

test "however wide any field is, nothing that a student needs is out of reach" {
  set_time_limit(5m)
  source = widest(each(Language.all), each(true, false))
  (width, language) = (each(360, 1280), each("en", "ar-EG"))
  play(() => {
    (tarek, salma) = (tutor("w".repeat(60)), joined("salma"))
    _ = set_for_tomorrow(tarek, class_of(tarek, [salma]), published(tarek, editor(), source), 1)
    tab = salma.open_tab("/?lang={language}")
    tab.resize(width, 800)
    expect_all_in_reach(tab, ".to-do, .offer", width)

    tab.click(css(".offer button"))
    expect_all_in_reach(tab, ".question, .choice", width)
    tab.click(css(".pick", showing: "−"))  // This is wrong, so it has feedback.
    tab.click(css("form .onward"))
    expect_all_in_reach(tab, ".question, .choice", width)
    tab.click(css(".onward"))
    expect_all_in_reach(tab, ".results, .question, .choice", width)

    tab.visit("/")
    expect_all_in_reach(tab, ".to-do, .offer", width)
  })
}
