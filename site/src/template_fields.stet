// The fields in which a tutor writes an exercise. Each shows its own problems as they type.
import editing { Draft }
import icons { Icon }
import messages
import ../../share/examples
import ../../share/recipe { Place, Problem }
import ../../share/template { Language, NumberStyle, Template, Topic }
import ./explain
import ./labels
import ./layout { Field }
import ./math_text { direction }

pub view TemplateFields(edit draft: Draft<Template>, problems: [Problem]) {
  live language = @draft.language.value() else Language.english

  <QuestionFields draft={edit @draft} problems={problems} language={@language}/>
  <BlankFields draft={edit @draft} problems={problems} language={@language}/>
  <AnswerFields draft={edit @draft} problems={problems} language={@language}/>
  <MistakeFields draft={edit @draft} problems={problems} language={@language}/>
}

view QuestionFields(edit draft: Draft<Template>, problems: [Problem], language: Language) {
  <div class="part card">
    <h2>{say(:the_question)}</h2>
    <Field label={labels.title_field()} dir="auto" value={edit @draft.title} required/>
    <div class="field-row">
      <label>
        {labels.topic_field()}
        <select value={edit @draft.topic}>
          for topic in Topic.all key topic {
            <option value={topic.name}>{labels.topic(topic)}</option>
          }
        </select>
      </label>
      <label>
        {labels.written_in()}
        <select value={edit @draft.language}>
          for choice in Language.all key choice {
            <option value={choice.name}>{labels.language(choice)}</option>
          }
        </select>
      </label>
    </div>
    <Checked place={:wording} problems={problems} hint={say(:wording_hint)}>
      <textarea dir={direction(language)} value={edit @draft.wording}></textarea>
    </Checked>
  </div>
}

view BlankFields(edit draft: Draft<Template>, problems: [Problem], language: Language) {
  <div class="part card" tabindex="-1">
    <hgroup><h2>{labels.place(:blanks)}</h2><p>{say(:blanks_hint)}</p></hgroup>
    for row, _blank in @draft.blanks {
      name = labels.place(:blank(row))
      <div class="blank-row">
        <div>
          <input
            class="formula"
            dir="auto"
            autocapitalize="off"
            aria-label={name}
            value={edit @draft.blanks[row].name}
          />
        </div>
        <span class="muted">{say(:from_word)}</span>
        <div>
          <input type="number" aria-label={say(:low_of(name))} value={edit @draft.blanks[row].low}/>
        </div>
        <span class="muted">{say(:to_word)}</span>
        <div>
          <input
            type="number"
            aria-label={say(:high_of(name))}
            value={edit @draft.blanks[row].high}
          />
        </div>
        <RemoveButton name={name} on.click={_ = @draft.blanks.remove(row)}/>
      </div>
      <ProblemsAt place={:blank(row)} problems={problems}/>
    }
    <ProblemsAt place={:blanks} problems={problems}/>
    if @draft.blanks.size < template.max_blanks {
      <AddButton on.click={@draft.blanks.push(Draft.of(next_blank(@draft, language)))}>
        {say(:add_blank)}
      </AddButton>
    }
    <Checked place={:conditions} problems={problems} hint={say(:conditions_hint)}>
      <FormulaInput language={language} value={edit @draft.conditions}/>
    </Checked>
  </div>
}

// Suggests the first letter that's free.
fn next_blank(draft: Draft<Template>, language: Language) -> template.Blank {
  free = examples.blank_names(language)
    .first_where(name => not draft.blanks.any(blank => blank.name.text() == name))
  examples.blank(new_row_id(), free else "", 1, 9)
}

fn new_row_id() -> Int { Random.below(1 << 50) }

view AnswerFields(edit draft: Draft<Template>, problems: [Problem], language: Language) {
  <div class="part card">
    <h2>{say(:the_answer)}</h2>
    <div class="answer-row">
      <Checked place={:answer} problems={problems} hint={say(:answer_hint)}>
        <FormulaInput language={language} value={edit @draft.answer}/>
      </Checked>
      <Field label={labels.place(:unit)} dir={direction(language)} value={edit @draft.unit}/>
    </div>
    <Checked place={:solution} problems={problems} hint={say(:solution_hint)}>
      <textarea dir={direction(language)} value={edit @draft.solution}></textarea>
    </Checked>
    <label>
      {labels.every_choice()}
      <select value={edit @draft.style}>
        for style in NumberStyle.all key style {
          <option value={style.name}>{labels.style(style)}</option>
        }
      </select>
    </label>
    <label>
      <input type="checkbox" checked={edit @draft.allows_negatives}/>{labels.negatives(true)}
    </label>
    <label><input type="checkbox" checked={edit @draft.allows_zero}/>{labels.allow_zero()}</label>
  </div>
}

view MistakeFields(edit draft: Draft<Template>, problems: [Problem], language: Language) {
  <div class="part card" tabindex="-1">
    <hgroup><h2>{labels.place(:mistakes)}</h2><p>{say(:mistakes_hint)}</p></hgroup>
    for row, _mistake in @draft.mistakes {
      <div class="mistake-row">
        <Checked place={:mistake(row)} problems={problems}>
          <FormulaInput language={language} value={edit @draft.mistakes[row].formula}/>
        </Checked>
        <Checked place={:feedback(row)} problems={problems}>
          <textarea
            rows="1"
            dir={direction(language)}
            value={edit @draft.mistakes[row].feedback}
          ></textarea>
        </Checked>
        <RemoveButton
          name={labels.place(:mistake(row))}
          on.click={_ = @draft.mistakes.remove(row)}
        />
      </div>
    }
    if @draft.mistakes.size < template.max_mistakes {
      <AddButton on.click={@draft.mistakes.push(Draft.of(examples.mistake(new_row_id(), "", "")))}>
        {say(:add_mistake)}
      </AddButton>
    }
  </div>
}

view Checked(place: Place, problems: [Problem], hint: Str = "", children: view()) {
  <div class="checked">
    <label>{labels.place(place)} children()</label>
    <ProblemsAt place={place} problems={problems}/>
    if not hint.is_empty() { <small>{hint}</small> }
  </div>
}

// A field that's merely empty isn't marked, or a new exercise would start out red.
view ProblemsAt(place: Place, problems: [Problem]) {
  for i, problem in problems key i {
    if problem.place != place or problem.fault is :missing | :typo(:empty) { continue }
    <small class="problem danger" role="status">{explain.fault(problem.fault)}</small>
  }
}

view FormulaInput(language: Language, ...input) {
  <input
    class="formula"
    dir={direction(language)}
    autocapitalize="off"
    autocomplete="off"
    spellcheck="false"
    ...
  />
}

view AddButton(children: view(), ...button) {
  <button type="button" class="add small" ...><Icon name={icons.plus}/>children()</button>
}

view RemoveButton(name: Str, ...button) {
  <button type="button" class="remove ghost icon" aria-label={say(:remove(name))} ...>
    <Icon name={icons.x}/>
  </button>
}

table Say              | text: Literal? {
  the_question         | `The question`
  wording_hint         | `Braces show a value, as in '{a}' or '{a * b}'. Square brackets write a formula out with its numbers, as in [a/b + 1]. In an Arabic exercise, 10:12 runs from left to right as a time does, so a ratio needs spaces around its colon to read from the right.`
  blanks_hint          | `Each takes every whole number in its range.`
  from_word            | `from`
  to_word              | `to`
  low_of(blank: Text)  | `{blank} from`
  high_of(blank: Text) | `{blank} to`
  add_blank            | `Add a blank`
  conditions_hint      | `Optional. Keeps only some combinations, as in: a > b, b != 1`
  the_answer           | `The answer`
  answer_hint          | `Use + - * ^ and brackets. A slash makes a fraction, and ÷ or a colon divides.`
  solution_hint        | `Optional. Students see it after they answer. It takes braces and brackets too.`
  mistakes_hint        | `Write the formula for a common mistake, and what to tell a student who makes it.`
  add_mistake          | `Add a wrong choice`
  remove(row: Text)    | `Remove {row}`
}

Say is translated
