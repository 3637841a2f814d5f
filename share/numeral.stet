// How a person reads a number that has been written out. This is never run. It's what the claims
// about typesetting are stated in, so keep it apart from that code.
import ./exact { Exact, same }
import ./fraction { Places }
import ./typeset { Math }

pub spec fn reads_as(shown: Math, x: Exact) -> Bool { value(shown) is some(seen) and same(seen, x) }

// It shows just so many decimal places, and zero has no minus sign.
pub spec fn reads_as_rounded(shown: Math, x: Exact, places: Size) -> Bool {
  nearest = exact.rounded(x, places)
  value(shown) == nearest and (nearest.top < 0 or shown is :digits(_))
}

// `rounding` is how many places a choice is rounded to, if it is.
pub spec fn reads_as_choice(shown: Math, x: Exact, rounding: Places?) -> Bool {
  if rounding is some(places) { reads_as_rounded(shown, x, places) } else { reads_as(shown, x) }
}

pub spec fn value(shown: Math) -> Exact? {
  match shown {
    :row([:sign("("), inner, :sign(")")]) => value(inner)
    :row([:sign("−"), rest]) => exact.opposite(try value(rest))
    :digits(text) => decimal(in_ascii(text))
    :stacked(:digits(top), :digits(bottom)) => Exact {
      top: try parsed_int(in_ascii(top)),
      bottom: try parsed_int(in_ascii(bottom)),
    }
    else => none
  }
}

// Such as 12 or 12.05.
pub spec fn decimal(text: [u8]) -> Exact? {
  point = text.find('.') else return Exact { top: try parsed_int(text), bottom: 1 }
  (units, rest) = (text[..point], text[point + 1..])
  scale = Int(10).power(rest.size)
  Exact { top: (try parsed_int(units)) * scale + (try parsed_int(rest)), bottom: scale }
}

// In UTF-8, ٠ to ٩ are the bytes D9 A0 to D9 A9, and the Arabic decimal point is D9 AB.
pub spec fn in_ascii(text: [u8]) -> [u8] {
  text.flat_map(byte => match byte {
    0xd9 => []
    0xa0..=0xa9 => [u8(byte - 0xa0 + '0')]
    0xab => ['.']
    else => [byte]
  })
}

pub spec fn is_in_ascii(text: [u8]) -> Bool {
  every byte in text { byte is '0'..='9' | '.' }
}

// So two different numbers are never written the same.
pub proof fn has_one_reading(shown: Math, x: Exact, y: Exact) {
  require reads_as(shown, x)
  claim reads_as(shown, y) == same(x, y)
}
