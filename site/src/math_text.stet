// Draws words with math in them. This uses spans, since not every browser's MathML can be written
// from right to left.
import ../../share/passage { Piece }
import ../../share/template { Language }
import ../../share/typeset { Math }
import ./arabic_order { Run }

// An exercise keeps its own direction, whatever the page's language is.
pub view InLanguage(language: Language, children: view(), ...div) {
  <div dir={direction(language)} lang={if language is :arabic { "ar" } else { "en" }} ...>
    children()
  </div>
}

pub fn direction(language: Language) -> Literal {
  if language is :arabic { "rtl" } else { "ltr" }
}

// It takes the language too, since a view can't ask what it's inside of.
pub view MathText(pieces: [Piece], language: Language) {
  for i, run in runs_in(language, pieces) key i {
    match run {
      :words(text) => <span class="words">{text}</span>
      :left_to_right(text) => <bdo dir="ltr">{text}</bdo>
      :math(math) => <span class="math"><Symbols math={math}/></span>
    }
  }
}

fn runs_in(language: Language, pieces: [Piece]) -> List<Run> {
  match language {
    :arabic => arabic_order.runs(pieces)
    :english => pieces.map(piece => match piece {
      :words(text) => Run.words(text)
      :math(math) => Run.math(math)
    })
  }
}

view Symbols(math: Math) {
  match math {
    :digits(text) => <span class="digits">{text}</span>
    :sign(text) => "{text}"
    :row(items) => for i, item in items key i { <Symbols math={item}/> }
    :stacked(top, bottom) => <span class="stacked">
      <span class="top"><Grouped math={top}/></span>
      <span class="sr-only">"/"</span>
      <span class="bottom"><Grouped math={bottom}/></span>
    </span>
    :raised(base, exponent) => {
      <Symbols math={base}/>
      <span class="sr-only">"^"</span>
      <sup><Grouped math={exponent}/></sup>
    }
  }
}

// A screen reader can't see where a fraction's line or an exponent ends, so it gets brackets.
view Grouped(math: Math) {
  if math is not :digits(_) { <span class="sr-only">"("</span> }
  <Symbols math={math}/>
  if math is not :digits(_) { <span class="sr-only">")"</span> }
}

const latin_letters: [Str] = ["A", "B", "C", "D", "E", "F"]
const arabic_letters: [Str] = ["أ", "ب", "ج", "د", "هـ", "و"]

pub fn choice_letter(position: Int, language: Language) -> Text {
  if language is :arabic { arabic_letters[position] } else { latin_letters[position] }
}
