// A worksheet to print, with its answer key on a page of its own.
import icons { Icon }
import locale
import messages
import router
import ../../src/worksheet { Printed, Sheet, SheetNumber, SheetSize }
import ../../share/template { Language }
import ./labels
import ./layout { Shell }
import ./math_text { InLanguage, MathText, choice_letter }

const sizes: [SheetSize] = [5, 10, 20, 30]

view WorksheetScreen(
  id: Text,
  number: SheetNumber = 1,
  size: SheetSize = 10,
) at "/exercises/{id}/worksheet" in Shell {
  live sheet = await Server.worksheet.sheet(id, number, size)

  <title>{@sheet.title}</title>
  <div class="controls row">
    <a class="button ghost" href="/exercises/{id}">{say(:back)}</a>
    <div class="segmented end" role="group" aria-label={say(:how_many)}>
      for choice in sizes key choice {
        <button
          aria-label={labels.questions(choice)}
          aria-pressed={choice == size}
          on.click={router.replace("/exercises/{id}/worksheet?number={number}&size={choice}")}
        >
          {locale.number(choice)}
        </button>
      }
    </div>
    <a class="button" href="/exercises/{id}/worksheet?number={number % 999 + 1}&size={size}">
      <Icon name={icons.shuffle}/>{say(:another)}
    </a>
    <button class="primary" on.click={Window.print()}>
      <Icon name={icons.printer}/>{say(:print)}
    </button>
  </div>
  if not @sheet.has_own_keys { <p class="shared-key alert warning">{say(:shared_key)}</p> }

  <InLanguage language={@sheet.language} class="leaf card">
    <hgroup><h1>{@sheet.title}</h1><SheetName sheet={@sheet} number={number}/></hgroup>
    <ol class="questions">
      for i, question in @sheet.questions key i {
        <PrintedQuestion question={question} language={@sheet.language}/>
      }
    </ol>
  </InLanguage>
  <AnswerKey sheet={@sheet} number={number}/>
}

// A key only fits a sheet if all of these are the same.
view SheetName(sheet: Sheet, number: Int) {
  <p><bdi>{say(:sheet(number, sheet.revision, labels.questions(sheet.questions.size)))}</bdi></p>
}

view PrintedQuestion(question: Printed, language: Language) {
  <li>
    <p class="wording"><MathText pieces={question.wording} language={language}/></p>
    <div class="options">
      for position, label in question.choices key position {
        <span class="option">
          "({choice_letter(position, language)}) "<MathText pieces={label} language={language}/>
        </span>
      }
    </div>
  </li>
}

view AnswerKey(sheet: Sheet, number: Int) {
  <InLanguage language={sheet.language} class="leaf key card">
    <hgroup>
      <h2>{say(:answers(number))}</h2>
      <p>{sheet.title}</p>
      <SheetName sheet={sheet} number={number}/>
    </hgroup>
    <ol>
      for i, question in sheet.questions key i {
        <li>
          "({choice_letter(question.right, sheet.language)}) "
          <MathText pieces={question.choices[question.right]} language={sheet.language}/>
        </li>
      }
    </ol>
  </InLanguage>
}

table Say              | text: Literal? {
  back                 | `Back to the exercise`
  how_many             | `How many questions`
  another              | `Another sheet`
  print                | `Print`
  shared_key           | `Other exercises may share this answer key, so a student who has seen one of theirs may know it. To renew it, revise this exercise, even just its title, and have an editor publish that revision. Keys that you print after that won't fit the sheets that you've printed before.`
  sheet(number: Int, revision: Int, size: Text) | `Sheet {number, number}, revision {revision, number}, {size}`
  answers(number: Int) | `Answers to sheet {number, number}`
}

Say is translated
