import random

// A group has a few selections of up to two steps, among 6 children at each depth.
fn any_group(edit rng: random.Rng) -> List<Selection> {
  List.filled_by(rng.below(3), listener => Selection {
    listener,
    steps: List.filled_by(rng.below(3), _ => {
      (a, b) = (rng.below(7), rng.below(7))
      Span { start: min(a, b), end: max(a, b) }
    }),
  })
}

fn picks(group: [Selection], depth: Size, index: Size) -> Bool {
  group.any(
    one => depth >= one.steps.size or one.steps[depth].start <= index < one.steps[depth].end
  )
}

// That it loses nobody is proved. A sieve that let every group through would only be slow.
test "a sieve lets through just the groups that pick each child on the way" (seed: u32) {
  var rng = random.new(seed), lists = List<List<read Selection>>()
  groups = List.filled_by([3, 70, max_groups][rng.below(3)], _ => any_group(edit rng))
  for group in groups {
    var members = List<read Selection>()
    for selection in group { members.push(selection) }
    lists.push(members)
  }

  (row, column) = (rng.below(7), rng.below(7))
  passed = Sieve(lists).along([row, column])
  for number, group in groups {
    if group.is_empty() { continue }
    expect (passed.first_from(number) == number)
      == (picks(group, 0, row) and picks(group, 1, column))
  }
}
