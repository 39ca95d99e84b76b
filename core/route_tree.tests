type Bound = Int where 0 <= it <= 4
type Steps = List<(Bound, Bound)> where it.size <= 2

test "a route finds the subscribers that trying each selector would" (drawn: List<Steps>) {
  selections = drawn.map(steps => steps.map(((a, b)) => Span { start: min(a, b), end: max(a, b) }))
  all = List.filled_by(selections.size, i => Selection { listener: i, steps: selections[i] })
  var members = List<read Selection>()
  for selection in all { members.push(selection) }
  route = build(members, none)
  for row in 0..5 {
    for column in 0..5 {
      var expected = List<Size>()
      for position, steps in selections {
        has_row = steps.size < 1 or steps[0].start <= row < steps[0].end
        has_column = steps.size < 2 or steps[1].start <= column < steps[1].end
        if has_row and has_column { expected.push(position) }
      }

      expect route.child(row).child(column).listeners == expected
    }
  }
}

expect not build([], none).is_watched()
