import ./fixtures

test "a count is the carrier's, wherever a character of two units falls among the cells" {
  (rates, wide) = (fixtures.tiny(), each("€", "🌉"))
  for before in 0..10 {
    for after in 0..10 {
      pieces = draft.parse(["x"], "a".repeat(before) + "\{x}{wide}\{x|{wide}}" + "a".repeat(after))
      for cell in ["", "a", "{wide}", "a{wide}", wide.repeat(9)] {
        expect count_parts(rates, outline(rates, pieces), [Shape.of(rates, cell)])
          == rates.fit(draft.message_for(pieces, [cell])).parts.size
      }
    }
  }
}
