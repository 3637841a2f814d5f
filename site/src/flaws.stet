// Says why a combination is held back.
import messages
import ../../share/checker { Flaw }
import ./labels { place }

// None stands for a usable question.
pub fn reason(flaw: Flaw?) -> Text {
  found = flaw else return say(:usable)
  say(match found {
    :unmet_condition(index) => :unmet_condition(index + 1)
    :no_value(at, :divides_by_zero) => :divides_by_zero(place(at))
    :no_value(at, :too_large) => :too_large(place(at))
    :no_value(at, :bad_power) => :bad_power(place(at))
    :run_together(at) => :run_together(place(at))
    :equal_choices(earlier, later) => :equal_choices(place(earlier), place(later))
    :rounded_alike(earlier, later) => :rounded_alike(place(earlier), place(later))
    :not_whole(at) => :not_whole(place(at))
    :long_decimal(at) => :long_decimal(place(at))
    :negative(at) => :negative(place(at))
    :stray_zero => :stray_zero(labels.allow_zero())
    :repeated => :repeated
    :ambiguous => :ambiguous
  })
}

table Say                                   | text: Literal? {
  usable                                    | `Usable`
  unmet_condition(number: Int)              | `Condition {number, number} isn't met`
  divides_by_zero(place: Text)              | `{place} divides by zero`
  too_large(place: Text)                    | `{place} needs a number of over nine digits`
  bad_power(place: Text)                    | `{place} has 0^0, or an exponent that isn't whole`
  run_together(place: Text)                 | `Two numbers run together in {place}. Put a comma between them, or use one formula, such as '{10*a + b}'`
  equal_choices(earlier: Text, later: Text) | `{earlier} and {later} are equal`
  rounded_alike(earlier: Text, later: Text) | `{earlier} and {later} are equal after rounding`
  not_whole(place: Text)                    | `{place} isn't a whole number`
  long_decimal(place: Text)                 | `{place} needs over three decimal places`
  negative(place: Text)                     | `{place} is negative`
  stray_zero(setting: Text)                 | `Shows a zero, and “{setting}” is off`
  repeated                                  | `Reads the same as an earlier question`
  ambiguous                                 | `Reads the same as one with a different answer`
}

Say is translated
