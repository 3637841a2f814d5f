// The signs that a tutor may type among the words. parser.stet reads those inside a formula.

// `divide` is on the line, as ÷ is, and a `slash` makes a fraction. A `suffix` follows a number.
pub type Kind = plus | minus | times | divide | slash | caret | root | suffix

// Which single numbers get brackets when they follow a sign.
pub type Brackets = no_numbers | negatives | all_but_digits

// A division that `is_strict` is a typo unless a letter or a value in braces follows it.
pub data Sign { kind: Kind, brackets: Brackets = :no_numbers, is_strict: Bool = false }

// Signs of one kind hold a longer formula alike, and every division is searched for a zero. They
// differ in the other two fields, and that has to stay, since published exercises are read and
// shown by this table. So 9 ÷ (−2) has brackets where 9 ➗ −2 has none, and `{a} ÷ 3` is a typo
// where `{a} ➗ 3` isn't.
pub table sign_for(char: Char) -> Sign? {
  '+'                      => Sign { kind: :plus, brackets: :negatives }
  '-' or '−'               => Sign { kind: :minus, brackets: :negatives }
  '\u{2013}' or '±' or '∓' => Sign { kind: :minus }  // The first is an en dash.
  '×' or '*' or '·'        => Sign { kind: :times, brackets: :negatives }
  '\u{22c5}'               => Sign { kind: :times }  // Another dot
  '÷'                      => Sign { kind: :divide, brackets: :negatives, is_strict: true }
  '➗'                     => Sign { kind: :divide }
  '/'                      => Sign { kind: :slash, brackets: :all_but_digits, is_strict: true }
  '\u{2044}' or '\u{2215}' => Sign { kind: :slash, is_strict: true }
  '\u{29f8}' or '\u{ff0f}' => Sign { kind: :slash }
  '^'                      => Sign { kind: :caret, brackets: :all_but_digits }
  '√'                      => Sign { kind: :root }
  '%' or '٪' or '°'        => Sign { kind: :suffix }
  else                     => none
}

pub fn kind_of(char: Char) -> Kind? { sign_for(char)?.kind }

const superscripts: [Char] = [
  '⁰', '¹', '²', '³', '⁴', '⁵', '⁶', '⁷', '⁸', '⁹', '⁺', '⁻', '⁽', '⁾', 'ⁿ', 'ˣ',
]

pub fn is_superscript(char: Char) -> Bool { superscripts.has(char) }

pub fn full_size(char: Char) -> Char {
  if superscripts.find(char) is some(index) { Char("0123456789+-()nx"[index]) } else { char }
}
