// What a walk has found, in a compact form. Findings become events only once the whole block has
// been accepted, since a bad count further on would mean that nothing was reported after all.

import ./event { Event, EventKind, Subscription }
import ./node { Node, NodeId }
import ./scalar { Scalar }
import ./subscribers { Subscribers }

// The blocks in which a part is active.
pub type Presence = before | after | both

type Subject =
  | numbers  // A run of changes to instances of one scalar. They're in the list of moves.
  | whole(kind: EventKind, presence: Presence)

// A finding's moves end where the next one's start.
type Finding { listener: Size, node: NodeId, subject: Subject, shift: Size, first_move: Size }

// The distance is added to the finding's shift. A number that's wider than 32 bits has a second
// move after its first, for the upper halves.
type Move { distance: u32, reported: u32, current: u32 }

pub type Findings {
  list: List<Finding> = [],
  moves: List<Move> = [],
  pub readonly event_count: Size = 0,
}

pub fn Findings.new() -> Findings { Findings {} }

pub fn Findings.clear(edit self) {
  @list.clear()
  @moves.clear()
  @event_count = 0
}

pub fn Findings.add_whole(
  edit self,
  listener: Size,
  node: Node,
  shift: Size,
  kind: EventKind,
  presence: Presence,
) {
  @start(listener, node, shift, :whole(kind, presence))
  @event_count += 1
}

pub inline fn Findings.add_number(
  edit self,
  listener: Size,
  node: Node,
  scalar: Scalar,
  shift: Size,
  reported: u64,
  current: u64,
) {
  distance = @distance_in_run(listener, node, shift) else {
    @start(listener, node, shift, :numbers)
    0
  }

  @moves.push(Move { distance, reported: u32.wrap(reported), current: u32.wrap(current) })
  if scalar.width > 32 {
    @moves.push(Move { distance, reported: u32(reported >> 32), current: u32(current >> 32) })
  }

  @event_count += 1
}

// Returns none if the number can't join the last finding.
inline fn Findings.distance_in_run(self, listener: Size, node: Node, shift: Size) -> u32? {
  last = try @list.last()
  if last.listener != listener or last.node != node.id or last.subject is not :numbers {
    return none
  }

  u32.of(shift - last.shift)
}

fn Findings.start(edit self, listener: Size, node: Node, shift: Size, subject: Subject) {
  @list.push(Finding { listener, node: node.id, subject, shift, first_move: @moves.size })
}

// Adds the events, and notes in each baseline what its subscriber has now been told.
pub fn Findings.report(
  self,
  root: Node,
  before: [u8],
  after: [u8],
  edit subscribers: Subscribers,
  edit events: List<Event>,
) {
  var node: read Node = root
  for i, finding in @list {
    if node.id != finding.node { node = root.descendant(finding.node) }
    Finding { listener, shift, .. } = finding
    subscription = subscribers.list[listener].id
    match finding.subject {
      :numbers => {
        :scalar(scalar) = node.kind else panic("only a scalar has moves")
        moves = @moves[finding.first_move..@list.get(i + 1)?.first_move else @moves.size]
        report_numbers(listener, node, scalar, shift, moves, edit subscribers, edit events)
      }
      :whole(kind, presence) => {
        subscribers.edit_baseline(listener, (edit baseline) => baseline.record(node, shift, after))
        events.push(Event {
          subscription,
          kind,
          path: node.path(shift),
          old_value: if presence is :after { :inactive } else { node.decode(before, shift) },
          new_value: if presence is :before { :inactive } else { node.decode(after, shift) },
        })
      }
    }
  }
}

fn report_numbers(
  listener: Size,
  node: Node,
  general: Scalar,
  shift: Size,
  moves: [Move],
  edit subscribers: Subscribers,
  edit events: List<Event>,
) {
  subscription = subscribers.list[listener].id
  general.specialize(scalar => each_move(moves, scalar, (distance, reported, current) => {
    subscribers.edit_baseline(listener, (edit baseline) => {
      baseline.store(scalar, node.offset + shift + distance, current)
    })

    events.prefetch(events.size + 16)
    events.push(Event {
      subscription,
      kind: :changed,
      path: node.path(shift + distance),
      old_value: scalar.decode(reported),
      new_value: scalar.decode(current),
    })
  }))
}

inline fn each_move(moves: [Move], scalar: Scalar, handle: fn(u32, u64, u64)) {
  if scalar.width <= 32 {
    for move in moves { handle(move.distance, move.reported, move.current) }
    return
  }

  for i in 0..moves.size by 2 {
    (low, high) = (moves[i], moves[i + 1])
    handle(low.distance, join(low.reported, high.reported), join(low.current, high.current))
  }
}

inline fn join(low: u32, high: u32) -> u64 { u64(high) << 32 | low }
