// Finds what runs from left to right in an Arabic exercise, which is each number and Latin phrase.
// Left to itself, a browser would take typed digits and the value beside them for two numbers, and
// all that's between two Latin letters for English.
import unicode
import ../../share/passage { Piece }
import ../../share/signs
import ../../share/typeset { Math }

// Runs follow one another in their exercise's direction, as `words` do.
pub type Run = words(Text) | left_to_right(Text) | math(Math)

// Only a stacked fraction or an exponent is left as `math`.
pub fn runs(pieces: [Piece]) -> List<Run> {
  var line = Line {}
  for piece in pieces {
    match piece {
      :words(words) => line.text.add(words)
      :math(math) => line.add(math)
    }
  }

  line.end_text()
  line.runs
}

// `text` is what's on the line after `runs`, whether it was typed or filled in.
type Line { runs: List<Run> = [], text: Text = "" }

fn Line.add(edit self, math: Math) {
  match math {
    :digits(text) | :sign(text) => @text.add(text)
    :row(items) => for item in items { @add(item) }
    :stacked(_, _) => @add_off_the_line(math)
    :raised(base, exponent) => {
      @add(base)
      @add_off_the_line(:raised(:row([]), exponent))
    }
  }
}

fn Line.add_off_the_line(edit self, math: Math) {
  @end_text()
  @runs.push(:math(math))
}

fn Line.end_text(edit self) {
  var done = 0
  for (at, _) in unicode.char_indices(@text) {
    if at < done { continue }
    size = max(number_size(@text[at..]), phrase_size(@text[at..]))
    if size == 0 { continue }
    if done < at { @runs.push(:words(@text[done..at])) }
    done = at + size
    @runs.push(:left_to_right(@text[at..done]))
  }

  if done < @text.size { @runs.push(:words(@text[done..])) }
  @text.clear()
}

// Points, commas, thousands marks, which may be spaces that don't break, the colon and slashes.
const number_joints: [Char] = [
  '.', '٫', ',', '،', '٬', '\u{a0}', '\u{202f}', ':', '/', '\u{2044}', '\u{2215}',
]

// Each of these gives the size in bytes of what `text` starts with, or 0 if it doesn't.
fn number_size(text: Str) -> Size {
  digits = text.trim_prefix("٫")
  size = joined_size(digits, unicode.is_digit, number_joints)
  if size == 0 { 0 } else { text.size - digits.size + size }
}

// Such as cm, km/h, cm² or o'clock.
fn word_size(text: Str) -> Size {
  first = text.chars.next() else return 0
  if not is_latin(first) { return 0 }
  joined_size(text, char => is_latin(char) or clings_to_a_letter(char), ['/', '.', '\'', '’'])
}

// Words with spaces between them. A lone letter is an unknown and stands by itself, as س would,
// unless it's the "a" of "twice a day". Punctuation ends a phrase, as in "AB = 3 cm, BC = 4 cm".
fn phrase_size(text: Str) -> Size {
  var size = 0, at = 0
  loop {
    word = text[at..at + word_size(text[at..])]
    if word.char_list().count(is_latin) > 1 {
      size = at + word.size
    } else if at == 0 {
      return word.size
    } else if word != "a" {
      return size
    }

    (spaces, _) = unicode.split_prefix_where(text[at + word.size..], it => it is ' ' | '\u{a0}')
    at += word.size + spaces.size
  }
}

// Members that touch, or have one joint between them. Marks that don't show are passed over.
fn joined_size(text: Str, is_member: fn(Char) -> Bool, joints: [Char]) -> Size {
  var size = 0, may_join = false
  for (at, char) in unicode.char_indices(text) {
    if is_member(char) {
      (size, may_join) = (at + "{char}".size, true)
    } else if may_join and joints.has(char) {
      may_join = false
    } else if at == 0 or not unicode.is_default_ignorable(char) {
      break
    }
  }

  size
}

// This takes in the letters of any script that runs from left to right, such as π.
fn is_latin(char: Char) -> Bool {
  unicode.is_letter(char)
    and char is not '\u{590}'..='\u{8ff}' | '\u{fb1d}'..='\u{fdff}' | '\u{fe70}'..='\u{feff}'
}

// A power, a subscript or an accent.
fn clings_to_a_letter(char: Char) -> Bool {
  signs.is_superscript(char) or char is '₀'..='₎' | '\u{300}'..='\u{36f}'
}
