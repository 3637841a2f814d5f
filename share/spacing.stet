// The spaces and hidden marks among a tutor's words, and whether they keep two values apart.
import unicode

// These don't show, or only stretch a line of Arabic.
pub fn is_filler(char: Char) -> Bool { unicode.is_default_ignorable(char) or char == 'ـ' }

pub fn is_gap(char: Char) -> Bool { char.is_space() or is_filler(char) }

// What's between two values. Unless it's wide, they touch.
pub type Gap = blank | point | wide

// A line break keeps two values apart, and so does a full stop that has a space beside it.
pub fn gap(words: Str) -> Gap {
  var points = 0, has_space = false
  for char in words.chars {
    if char is '.' | '٫' {
      points += 1
    } else if char.is_space() and char != '\n' {
      has_space = true
    } else if not unicode.is_default_ignorable(char) {
      return :wide
    }
  }

  if points == 0 { :blank } else if points == 1 and not has_space { :point } else { :wide }
}
