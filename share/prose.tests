table Key | text: Str {
  value   | `{a}`
  brace   | `{`
  square  | "["
  open    | "("
  close   | ")"
  power   | "^"
  small   | "⁻"
  zero    | "٠"
  letter  | "س"
  divide  | "÷"
}

// A published template is read again for each round, so a panic here would stop its students.
test "nothing that's typed causes a panic" (keys: List<Key>, noise: Text) {
  for text in [keys.map(key => Text(key.text)).join(""), noise] {
    for power in powers_in(text, ["a"]) {
      _ = power.check([0]) catch _ {}
    }
  }
}
