// Why packing the findings loses nothing.

part of findings

spec fn Finding.moves_for_each(self) -> Int {
  if @contents is :numbers(is_wide) { moves_each(is_wide) } else { 0 }
}

// Whether the note is the finding's kth, given the finding's own moves.
spec fn Finding.stands_for(self, moves: [Move], k: Int, note: Note) -> Bool {
  if note.listener != @listener or note.part.node.id != @node { return false }
  if @contents is :whole(transition) {
    return k == 0 and note.part.shift == @shift and note.news == :whole(transition)
  }

  :number(reported, current) = note.news else return false
  :scalar(scalar) = note.part.node.kind else return false
  is_wide = needs_two_moves(scalar)
  at = if is_wide { 2 * k } else { k }
  if @contents != :numbers(is_wide) or not 0 <= at <= moves.size - moves_each(is_wide) {
    return false
  }

  low = moves[at]
  high = if is_wide { moves[at + 1] } else { Move { distance: 0, reported: 0, current: 0 } }
  note.part.shift == @shift + low.distance
    and scalar.can_hold(current)
    and reported == join(low.reported, high.reported)
    and current == join(low.current, high.current)
}

spec fn Finding.covers(self, moves: [Move], notes: [Note]) -> Bool {
  opaque

  notes.size > 0
    and moves.size == (match @contents {
      :numbers(true) => 2 * notes.size
      :numbers(false) => notes.size
      else => 0
    })
    and every k, note in notes { @stands_for(moves, k, note) }
}

spec fn first_note_of(list: [Finding], notes: [Note], i: Int) -> Int {
  if 0 <= i < list.size { list[i].first_note } else { notes.size }
}

spec fn first_move_of(list: [Finding], moves: [Move], i: Int) -> Int {
  if 0 <= i < list.size { list[i].first_move } else { moves.size }
}

// The findings share out the moves and the notes, and each one's moves spell its notes.
spec fn stand_for(list: [Finding], moves: [Move], notes: [Note]) -> Bool {
  first_note_of(list, notes, 0) == 0 and every i, finding in list {
    (move_end, note_end) = (first_move_of(list, moves, i + 1), first_note_of(list, notes, i + 1))
    finding.first_move <= move_end <= moves.size
      and finding.first_note <= note_end <= notes.size
      and finding.covers(moves[finding.first_move..move_end], notes[finding.first_note..note_end])
  }
}

proof fn one_more_finding(
  list: [Finding],
  moves: [Move],
  notes: [Note],
  finding: Finding,
  added: [Move],
  note: Note,
) {
  require stand_for(list, moves, notes), finding.stands_for(added, 0, note)
  require finding.first_move == moves.size, finding.first_note == notes.size
  require added.size == finding.moves_for_each()
  claim stand_for(list + [finding], moves + added, notes + [note])
}

proof fn one_more_move(list: [Finding], moves: [Move], notes: [Note], added: [Move], note: Note) {
  require stand_for(list, moves, notes), list.size > 0

  spec last = list[list.size - 1]

  require last.contents is :numbers(_),
    last.stands_for(added, 0, note),
    added.size == last.moves_for_each()

  claim stand_for(list, moves + added, notes + [note])
}

// Whether there's an event for each note, in the same order.
pub spec fn tell_all(
  events: [Event],
  notes: [Note],
  subscribers: Subscribers,
  before: [u8],
  after: [u8],
) -> Bool {
  events.size == notes.size and every k, note in notes {
    subscribers.list.get(note.listener) is some(subscriber)
      and events[k].subscription == subscriber.id
      and tells(events[k], note.part, note.news, before, after)
  }
}

// Whether the note's part can be read in the blocks that it's active in, and noted for its
// listener.
pub spec fn can_tell(note: Note, subscribers: Subscribers, before: [u8], after: [u8]) -> Bool {
  before.size == after.size and subscribers.can_note(note, after) and match note.news {
    :number(_, current) => current == note.part.bits_in(after)
    :whole(Transition { presence, .. }) => (presence is :after or note.part.counts_fit(before))
      and (presence is :before or note.part.counts_fit(after))
  }
}

// Whether those are what has been added to the earlier events.
pub spec fn have_grown(
  events: [Event],
  earlier: [Event],
  notes: [Note],
  subscribers: Subscribers,
  before: [u8],
  after: [u8],
) -> Bool {
  earlier.size <= events.size
    and identical(events[..earlier.size], earlier)
    and tell_all(events[earlier.size..], notes, subscribers, before, after)
}

spec fn Finding.can_report(
  self,
  node: Node,
  moves: [Move],
  notes: [Note],
  subscribers: Subscribers,
  before: [u8],
  after: [u8],
) -> Bool {
  @covers(moves, notes) and every note in notes {
    identical(note.part.node, node) and can_tell(note, subscribers, before, after)
  }
}
