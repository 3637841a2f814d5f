// What came of trying every combination: how many are usable, and why the rest are held back.
import icons { Icon }
import locale
import messages
import ../../share/checker { Flaw, Trial }
import ../../share/recipe { Problem, Recipe }
import ./explain
import ./flaws
import ./labels
import ./trial_preview { TrialPreview }

pub view ProblemList(problems: [Problem]) {
  <div class="report card">
    <h2>{say(:not_yet)}</h2>
    <ul class="list to-do">
      for i, problem in problems key i {
        <li>
          <div>{labels.place(problem.place)}" "<small>{explain.fault(problem.fault)}</small></div>
        </li>
      }
    </ul>
  </div>
}

// The trials that ended the same way, by their positions.
data Outcome { flaw: Flaw?, positions: List<Int> }

// The usable ones come first, and then the commonest reasons.
fn outcomes_of(trials: [Trial]) -> List<Outcome> {
  var by_flaw = Map<Flaw?, List<Int>>()
  for position, trial in trials { by_flaw.get_or_insert(trial.flaw, []).push(position) }
  outcomes = by_flaw.map((flaw, positions) => Outcome { flaw, positions })
  outcomes.sorted_by(outcome => (outcome.flaw is not none, -outcome.positions.size))
}

pub view CheckReport(made: Recipe, trials: [Trial]) {
  var chosen: Flaw? = none
  var step = 0
  live outcomes = outcomes_of(trials)
  live shown = @outcomes.first_where(outcome => outcome.flaw == @chosen) else @outcomes[0]
  live index = @step.floor_mod(@shown.positions.size)

  <div class="report card">
    <div class="verdicts">
      <Tally usable={trials.count(trial => trial.flaw is none)} total={trials.size}/>
      <div class="outcomes">
        for i, outcome in @outcomes key i {
          <button
            type="button"
            class="plain outcome"
            class.is-usable={outcome.flaw is none}
            aria-pressed={outcome.flaw == @shown.flaw}
            on.click={(@chosen, @step) = (outcome.flaw, 0)}
          >
            <span class="reason">{flaws.reason(outcome.flaw)}</span>
            <strong>{locale.number(outcome.positions.size)}</strong>
          </button>
        }
      </div>
    </div>
    <div class="example">
      <div class="row">
        <h3>{flaws.reason(@shown.flaw)}</h3>
        <Stepper
          number={@index + 1}
          total={@shown.positions.size}
          on.step={@step = @index + value}
        />
      </div>
      <TrialPreview made={made} trial={trials[@shown.positions[@index]]}/>
    </div>
  </div>
}

view Tally(usable: Int, total: Int) {
  <div role="status">
    <p class="headline">{say(:usable(usable))}</p>
    <p class="tried muted">{say(:tried(total, total - usable))}</p>
  </div>
  <div class="gauge"><div style.width="{100 * usable / total}%"></div></div>
}

view Stepper(number: Int, total: Int, on.step: Int) {
  <div class="stepper end">
    <button
      type="button"
      class="ghost icon small"
      aria-label={say(:previous)}
      on.click={on.step(-1)}
    >
      <Icon name={icons.chevron_left}/>
    </button>
    <small>{say(:place(number, total))}</small>
    <button type="button" class="ghost icon small" aria-label={say(:next)} on.click={on.step(1)}>
      <Icon name={icons.chevron_right}/>
    </button>
  </div>
}

table Say                        | text: Literal? {
  not_yet                        | `Before the combinations can be tried`
  usable(count: Int)             | `{count, plural, =0 {No usable questions} one {# usable question} other {# usable questions}}`
  tried(total: Int, held: Int)   | `{total, plural, one {# combination} other {# combinations}} tried, {held, number} held back`
  place(number: Int, total: Int) | `{number, number} of {total, number}`
  previous                       | `Previous combination`
  next                           | `Next combination`
}

Say is translated
