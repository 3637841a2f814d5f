// Finds what runs from left to right in an Arabic exercise. Left to itself, a browser would take
// typed digits and the value beside them for two numbers, and put the first on the right.
import unicode
import ../../share/passage { Piece }
import ../../share/typeset { Math }

// Runs follow one another from right to left. `math` is a stacked fraction or an exponent.
pub type Run = right_to_left(Text) | left_to_right(Text) | math(Math)

pub fn runs(pieces: [Piece]) -> List<Run> {
  var line = Line {}
  for piece in pieces {
    match piece {
      :words(words) => line.text.add(words)
      :math(math) => line.add(math)
    }
  }

  line.end_text()
  line.runs
}

// `text` is what's on the line after `runs`, whether it was typed or filled in.
type Line { runs: List<Run> = [], text: Text = "" }

fn Line.add(edit self, math: Math) {
  match math {
    :digits(text) | :sign(text) => @text.add(text)
    :row(items) => for item in items { @add(item) }
    :stacked(_, _) => @add_off_the_line(math)
    :raised(base, exponent) => {
      @add(base)
      @add_off_the_line(:raised(:row([]), exponent))
    }
  }
}

fn Line.add_off_the_line(edit self, math: Math) {
  @end_text()
  @runs.push(:math(math))
}

fn Line.end_text(edit self) {
  var done = 0
  for (at, _) in unicode.char_indices(@text) {
    if at < done { continue }
    size = number_size(@text[at..])
    if size == 0 { continue }
    if done < at { @runs.push(:right_to_left(@text[done..at])) }
    done = at + size
    @runs.push(:left_to_right(@text[at..done]))
  }

  if done < @text.size { @runs.push(:right_to_left(@text[done..])) }
  @text.clear()
}

// Points, commas, thousands marks, which may be spaces that don't break, the colon and slashes.
const number_joints: [Char] = [
  '.', '٫', ',', '،', '٬', '\u{a0}', '\u{202f}', ':', '/', '\u{2044}', '\u{2215}',
]

// The size in bytes of the number that `text` starts with, or 0. An Arabic point can begin one.
fn number_size(text: Str) -> Size {
  var size = 0, may_join = text.starts_with("٫")
  for (at, char) in unicode.char_indices(text) {
    if unicode.is_digit(char) {
      (size, may_join) = (at + "{char}".size, true)
    } else if may_join and number_joints.has(char) {
      may_join = false
    } else if at == 0 or not unicode.is_default_ignorable(char) {
      break
    }
  }

  size
}
