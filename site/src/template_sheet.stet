// A template as its tutor typed it, to read or to compare with another revision.
import messages
import extra/diff_view
import extra/prose_diff { Paragraph, Span }
import ../../share/template { Template }
import ./labels { place }

pub view TemplateSheet(source: Template) {
  <dl class="template card">
    for i, line in lines(source) key i {
      <dt>{line.label}</dt>
      <dd><bdi>{line.text}</bdi></dd>
    }
  </dl>
}

pub view TemplateChanges(before: Template, after: Template) {
  <diff_view.Prose before={paragraphs(before)} after={paragraphs(after)}/>
}

fn paragraphs(source: Template) -> List<Paragraph> {
  lines(source).map(line => Paragraph {
    spans: [Span { text: "{line.label}: ", marks: [:bold] }, Span { text: line.text }],
  })
}

data Line { label: Text, text: Text }

fn Line.new(label: Str, text: Str) -> Line { Line { label, text } }

// Every field that has something in it.
fn lines(source: Template) -> List<Line> {
  var all: List<Line> = [
    Line(labels.title_field(), source.title),
    Line(labels.topic_field(), labels.topic(source.topic)),
    Line(labels.written_in(), labels.language(source.language)),
    Line(place(:wording), source.wording),
  ]

  for row, blank in source.blanks {
    all.push(Line(place(:blank(row)), "{blank.low} ≤ {blank.name} ≤ {blank.high}"))
  }

  all.push(Line(place(:conditions), source.conditions))
  all.push(Line(place(:answer), source.answer))
  all.push(Line(place(:unit), source.unit))
  all.push(Line(place(:solution), source.solution))
  for row, mistake in source.mistakes {
    all.push(Line(place(:mistake(row)), mistake.formula))
    all.push(Line(place(:feedback(row)), mistake.feedback))
  }

  all.push(
    Line(
      labels.every_choice(),
      "{labels.style(source.style)}. {labels.negatives(source.allows_negatives)}.",
    )
  )
  all.push(Line(labels.allow_zero(), say(:setting(source.allows_zero))))
  all.filter(line => not line.text.is_blank())
}

table Say              | text: Literal? {
  setting(is_on: Bool) | `{is_on, select, true {Yes} other {No}}`
}

Say is translated
