// Puts a template's problems into words.
import messages
import ../../share/parser { Typo }
import ../../share/recipe { Fault }

pub fn fault(it: Fault) -> Text {
  say(match it {
    :typo(kind) => typo(kind)
    :missing => :missing
    :bad_name => :bad_name
    :repeated_name => :repeated_name
    :backward_range => :backward_range
    :too_many_combinations => :too_many_combinations(recipe.max_combinations)
  })
}

fn typo(it: Typo) -> Say {
  match it {
    :empty => :empty
    :unfinished => :unfinished
    :unexpected(sign) => :unexpected(sign)
    :unclosed(sign) => :unclosed(sign)
    :missing_operator => :missing_operator
    :unknown_name(name) => :unknown_name(name)
    :bad_number(digits) => :bad_number(digits)
    :too_complex => :too_complex
    :unchecked_division => :unchecked_division
  }
}

table Say                           | text: Literal? {
  missing                           | `This still has to be filled in.`
  bad_name                          | `Name it with letters only.`
  repeated_name                     | `Another blank has that name.`
  backward_range                    | `Its first number is above its last.`
  too_many_combinations(limit: Int) | `These make over {limit, number} combinations. Narrow a range.`

  empty                             | `A formula is needed here.`
  unfinished                        | `The formula stops too soon.`
  unexpected(sign: Text)            | `“{sign}” doesn't belong there.`
  unclosed(sign: Text)              | `A “{sign}” is never closed.`
  missing_operator                  | `A sign is missing. To multiply, write 2 * a.`
  unknown_name(blank: Text)         | `There's no blank called “{blank}”.`
  bad_number(digits: Text)          | `“{digits}” can't be used. A number can have nine digits, with up to three after the point.`
  too_complex                       | `The formula has too many steps.`
  unchecked_division                | `Put this division in square brackets, or what it divides by in braces, so that it can be checked for zero.`
}

Say is translated
