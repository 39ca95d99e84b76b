// What a walk has found, in a compact form. Findings become events only once the whole block has
// been accepted, since a bad count further on would mean that nothing was reported after all.

part proofs/findings

import ./event { Event }
import ./news { Note, has_all, has_note, tells }
import ./node { Node, NodeId, ids_are_in_range }
import ./parts { Part }
import ./scalar { Scalar }
import ./subscribers { Subscribers }
import ./transition { Transition }

// A finding packs the news of many numbers, or has that of one whole part.
type Contents =
  // A run of changes to instances of one scalar. They're in the list of moves.
  | numbers(is_wide: Bool)
  | whole(Transition)

// A finding's moves end where the next one's start.
type Finding {
  listener: Size,
  node: NodeId,
  contents: Contents,
  shift: Size,
  first_move: Size,
  first_note: ProofOnly<Size>,
}

// The distance is added to the finding's shift. A number that's wider than 32 bits has a second
// move after its first, for the upper halves.
type Move { distance: u32, reported: u32, current: u32 }

pub type Findings {
  list: List<Finding> = [],
  moves: List<Move> = [],
  pub readonly event_count: Size = 0,
  pub readonly notes: ProofOnly<List<Note>> = proof_only([]),  // What the lists stand for.
}
  claim @notes.size == @event_count and stand_for(@list, @moves, @notes)

inline fn needs_two_moves(scalar: Scalar) -> Bool { scalar.width > 32 }

pub fn Findings.new() -> Findings { Findings {} }

pub fn Findings.clear(edit self) {
  claim @notes.is_empty()

  @notes = proof_only([])
  @list.clear()
  @moves.clear()
  @event_count = 0
}

pub fn Findings.add_whole(
  edit self,
  listener: Size,
  node: Node,
  shift: Size,
  transition: Transition,
) {
  spec note = Note { listener, part: Part(node, shift), news: :whole(transition) }
  claim identical(@notes, old @notes + [note])
    and has_note(@notes, note)
    and has_all(@notes, old @notes)

  finding = @next_finding(listener, node, shift, :whole(transition))
  @list.push(finding)
  @event_count += 1
  @notes = proof_only(@notes + [note])
}

pub inline fn Findings.add_number(
  edit self,
  listener: Size,
  node: Node,
  scalar: Scalar,
  shift: Size,
  reported: u64,
  current: u64,
) {
  proved require node.kind == :scalar(scalar), scalar.can_hold(reported), scalar.can_hold(current)
  spec note = Note { listener, part: Part(node, shift), news: :number(reported, current) }
  claim identical(@notes, old @notes + [note])
    and has_note(@notes, note)
    and has_all(@notes, old @notes)

  contents = Contents.numbers(needs_two_moves(scalar))
  in_run = @distance_in_run(listener, node, shift, contents)
  if in_run is none { @list.push(@next_finding(listener, node, shift, contents)) }
  distance = in_run else 0
  @moves.push(Move { distance, reported: u32.wrap(reported), current: u32.wrap(current) })
  if needs_two_moves(scalar) {
    @moves.push(Move { distance, reported: u32(reported >> 32), current: u32(current >> 32) })
  }

  @event_count += 1
  @notes = proof_only(@notes + [note])

  spec added = @moves[old @moves.size..]
  prove stand_for(@list, @moves, @notes) by {
    // The number either starts a finding, or joins the last one.
    if in_run is none {
      one_more_finding(old @list, old @moves, old @notes, @list[@list.size - 1], added, note)
    } else {
      one_more_move(@list, old @moves, old @notes, added, note)
    }
  }
}

// Returns none if the number can't join the last finding.
inline fn Findings.distance_in_run(
  self,
  listener: Size,
  node: Node,
  shift: Size,
  contents: Contents,
) -> u32? {
  last = try @list.last()
  if last.listener != listener or last.node != node.id or last.contents != contents { return none }
  u32.of(shift - last.shift)
}

fn Findings.next_finding(
  self,
  listener: Size,
  node: Node,
  shift: Size,
  contents: Contents,
) -> Finding {
  Finding {
    listener,
    node: node.id,
    contents,
    shift,
    first_move: @moves.size,
    first_note: proof_only(@event_count),
  }
}

// Adds the events, and notes in each baseline what its subscriber has now been told.
pub fn Findings.report(
  self,
  root: Node,
  before: [u8],
  after: [u8],
  edit subscribers: Subscribers,
  edit events: List<Event>,
) {
  proved require root.is_linked()
  proved require every note in @notes {
    root.contains(note.part.node) and can_tell(note, subscribers, before, after)
  }

  claim have_grown(events, old events, @notes, old subscribers, before, after)
  claim subscribers.has_noted(old subscribers, @notes, after)

  prove every other: Node {
    if root.contains(other) and other.id == root.id { identical(root, other) }
  } by {
    ids_are_in_range(root, other)
  }

  var node: read Node = root
  for i, finding in @list {
    spec done = @notes[..first_note_of(@list, @notes, i)]

    invariant have_grown(events, old events, done, old subscribers, before, after)
    invariant node.is_the_one_in(root)

    moves = @moves[finding.first_move..@list.get(i + 1)?.first_move else @moves.size]
    spec notes = @notes[finding.first_note..first_note_of(@list, @notes, i + 1)]
    prove finding.stands_for(moves, 0, notes[0]) and root.contains(notes[0].part.node)
    if node.id != finding.node { node = root.descendant(finding.node) }
    spec so_far = subscribers
    finding.report(node, moves, proof_only(notes), before, after, edit subscribers, edit events)
    proof subscribers.notes_add_up(old subscribers, so_far, done, notes, after)
  }
}

inline fn Finding.report(
  self,
  node: Node,
  moves: [Move],
  notes: ProofOnly<List<Note>>,
  before: [u8],
  after: [u8],
  edit subscribers: Subscribers,
  edit events: List<Event>,
) {
  proved require @can_report(node, moves, notes, subscribers, before, after)
  claim have_grown(events, old events, notes, old subscribers, before, after)
  claim subscribers.has_noted(old subscribers, notes, after)

  prove @stands_for(moves, 0, notes[0]) and can_tell(notes[0], subscribers, before, after)
  :whole(transition) = @contents else {
    :scalar(general) = node.kind else never
    general.specialize(
      scalar => @report_numbers(
        node,
        scalar,
        moves,
        notes,
        before,
        after,
        edit subscribers,
        edit events,
      )
    )
    return
  }

  subscribers.note_part(@listener, node, @shift, after, proof_only(notes[0]))
  (old_value, new_value) = transition.values(node, before, @shift, after, @shift)
  events.push(Event {
    subscription: subscribers.list[@listener].id,
    kind: transition.kind,
    path: node.path(@shift),
    old_value,
    new_value,
  })
}

inline fn Finding.report_numbers(
  self,
  node: Node,
  scalar: Scalar,
  moves: [Move],
  notes: ProofOnly<List<Note>>,
  before: [u8],
  after: [u8],
  edit subscribers: Subscribers,
  edit events: List<Event>,
) {
  proved require @can_report(node, moves, notes, subscribers, before, after)
  proved require @contents is :numbers(_), node.kind == :scalar(scalar)
  claim have_grown(events, old events, notes, old subscribers, before, after)
  claim subscribers.has_noted(old subscribers, notes, after)

  prove @stands_for(moves, 0, notes[0]) and can_tell(notes[0], subscribers, before, after)
  subscription = subscribers.list[@listener].id
  is_wide = needs_two_moves(scalar)
  for k in 0..moves.size / moves_each(is_wide) {
    invariant have_grown(events, old events, notes[..k], old subscribers, before, after)
    invariant subscribers.has_noted(old subscribers, notes[..k], after)

    prove @stands_for(moves, k, notes[k]) and can_tell(notes[k], subscribers, before, after)
    (distance, reported, current) = move_at(moves, k, is_wide)
    offset = node.offset + @shift + distance
    subscribers.note_number(
      @listener,
      scalar,
      offset,
      current,
      proof_only(notes[k]),
      proof_only(after),
    )
    events.prefetch(events.size + 16)
    events.push(Event {
      subscription,
      kind: :changed,
      path: node.path(@shift + distance),
      old_value: scalar.decode(reported),
      new_value: scalar.decode(current),
    })
  }
}

inline fn moves_each(is_wide: Bool) -> Int {
  if is_wide { 2 } else { 1 }
}

// Returns the distance, the reported bits and the current bits of one number in a run.
inline fn move_at(moves: [Move], k: Int, is_wide: Bool) -> (u32, u64, u64) {
  require 0 <= k < moves.size / moves_each(is_wide)

  if not is_wide {
    return (moves[k].distance, u64(moves[k].reported), u64(moves[k].current))
  }

  (low, high) = (moves[2 * k], moves[2 * k + 1])
  (low.distance, join(low.reported, high.reported), join(low.current, high.current))
}

inline fn join(low: u32, high: u32) -> u64 { u64(high) << 32 | low }
