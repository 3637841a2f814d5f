import ../../share/passage
import ../../share/typeset { Notation }

// Puts what runs from left to right in angle brackets. Here a is 3 and b is -7.
fn marked(text: Str) -> Text {
  notation = Notation { language: :english, style: :fraction }
  runs(passage.parse(text, ["a", "b"]).fill([3, -7], notation))
    .map(run => match run {
      :words(words) => words
      :left_to_right(words) => "<{words}>"
      :math(math) => "[{math.plain()}]"
    })
    .join("")
}

test marked {
  `1{a}، {b}٫5 ٫{a}`  => "<13>، −<7٫5> <٫3>"
  `{a}:{a} {a} : {a}` => "<3:3> <3> : <3>"
  `{a}:{b}`           => "<3>:−<7>"
  `{a}, {a}...{a}.`   => "<3>, <3>...<3>."
  `{a}٬000 {a}/{a}`   => "<3٬000> <3/3>"
  "\{a}\u{a0}000"     => "<3\u{a0}000>"
  "[1 + a]:[a^2]:5"   => "<1> + <3:3>[^2]:<5>"
  `2{a/4}5`           => "<2>[3/4]<5>"
  ""                  => ""
}

test "a Latin word or phrase is one run, and a sum isn't" {
  for (typed, meant) in [
    (`{a}x-y=2(x, y)`, "<3><x>-<y>=<2>(<x>, <y>)"),
    (`{a}x² cm² x {a} m s⁻¹`, "<3><x²> <cm²> <x> <3> <m> <s⁻¹>"),
    (`AB = {a} cm, BC`, "<AB> = <3> <cm>, <BC>"),
    (`{a} km/h, x/{a}, م/ث`, "<3> <km/h>, <x>/<3>, م/ث"),
    ("twice a day (H₂O) at ten o'clock.", "<twice a day> (<H₂O>) <at ten o'clock>."),
    ("sin a + cos\ntan", "<sin> <a> + <cos>\n<tan>"),
  ] {
    expect marked(typed) == meant
  }
}

test "nothing that's typed is lost or moved" (before: Text, after: Text) {
  shown = runs([:words(before), :math(:digits("٣")), :words(after)]).map(run => match run {
    :words(words) | :left_to_right(words) => words
    :math(_) => panic("it's all on the line")
  })

  expect shown.join("") == "{before}٣{after}"
}
