// Holds back the questions that read the same as another. Different numbers do if the wording shows
// only their product, say, or leaves a blank out.
part of checker

// A trial that has no answer is never compared with another.
fn wording_of(made: Recipe, trial: Trial) -> Text {
  claim if not trial.choices.is_empty() { result == verdict.wording_of(made, trial.numbers) }

  if trial.choices.is_empty() { return "" }
  passage.layout(made.wording.fill(trial.numbers, made.notation))
}

// This only changes the trials that had no flaw by themselves.
fn hold_back_lookalikes(edit trials: [Trial], wordings: [Text]) {
  require wordings.size == trials.size
  claim every index in 0..trials.size { is_compared(old trials, trials, wordings, index) }

  unsettled = unsettled_wordings(trials, wordings)
  var used = Set<Text>()
  for index, wording in wordings {
    invariant every done in 0..index { is_compared(old trials, trials, wordings, done) }
    invariant every later in index..trials.size { trials[later] == (old trials)[later] }
    invariant every text: Text {
      used.has(text)
        == any earlier in 0..index { trials[earlier].flaw is none and wordings[earlier] == text }
    }

    if trials[index].flaw is not none { continue }
    if unsettled.has(wording) {
      trials[index].flaw = :ambiguous
    } else if used.has(wording) {
      trials[index].flaw = :repeated
    } else {
      used.add(wording)
    }
  }
}

// The wordings that have more than one answer.
fn unsettled_wordings(trials: [Trial], wordings: [Text]) -> Set<Text> {
  require wordings.size == trials.size
  claim every text: Text { result.has(text) == is_unsettled(trials, wordings, text) }

  var firsts = Map<Text, Int>(), unsettled = Set<Text>()
  for index, wording in wordings {
    invariant every text, first in firsts {
      0 <= first < index and wordings[first] == text and not trials[first].choices.is_empty()
    }

    invariant every text in unsettled { is_unsettled(trials, wordings, text) }
    invariant every done in 0..index {
      if not trials[done].choices.is_empty() {
        firsts.get(wordings[done]) is some(first)
          and (unsettled.has(wordings[done]) or not disagree(trials[first], trials[done]))
      }
    }

    answer = trials[index].choices.first() else continue
    first = firsts.get_or_insert(wording, index)
    if not trials[first].choices[0].equals(answer) { unsettled.add(wording) }
  }

  unsettled
}

// ## For the proofs

// Whether a trial has the flaw that it should, given the one that it had `alone`.
spec fn is_compared(alone: [Trial], trials: [Trial], wordings: [Text], index: Int) -> Bool {
  require 0 <= index < alone.size and trials.size == alone.size and wordings.size == alone.size

  wording = wordings[index]
  is_used = any earlier in 0..index {
    trials[earlier].flaw is none and wordings[earlier] == wording
  }

  flaw: Flaw? = if alone[index].flaw is some(own) {
    own
  } else if is_unsettled(alone, wordings, wording) {
    :ambiguous
  } else if is_used {
    :repeated
  } else {
    none
  }

  trials[index] == Trial { ..alone[index], flaw }
}

spec fn is_unsettled(trials: [Trial], wordings: [Text], text: Str) -> Bool {
  require wordings.size == trials.size

  any one in 0..trials.size {
    any other in 0..trials.size {
      wordings[one] == text and wordings[other] == text and disagree(trials[one], trials[other])
    }
  }
}

spec fn disagree(one: Trial, other: Trial) -> Bool {
  one.choices.first() is some(x)
    and other.choices.first() is some(y)
    and not exact.same(x.exactly(), y.exactly())
}

// The trials cover every combination, so none that reads the same is missed.
proof fn unsettled_is_ambiguous(made: Recipe, trials: [Trial], wordings: [Text], index: Int) {
  require verdict.tries_each_once(made, trials) and wordings.size == trials.size
  require every trial in trials {
    trial.choices.first() == verdict.answer_to(made, trial.numbers)
  }

  require every at, trial in trials {
    if not trial.choices.is_empty() { wordings[at] == verdict.wording_of(made, trial.numbers) }
  }

  require 0 <= index < trials.size and not trials[index].choices.is_empty()
  claim is_unsettled(trials, wordings, wordings[index])
    == verdict.is_ambiguous(made, trials[index].numbers)
}
