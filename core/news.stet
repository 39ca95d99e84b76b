// What a subscriber should be told about two blocks. The claims on `update` are stated in this.

import ./event { Event, EventKind }
import ./parts { Part }

// The blocks in which a part is active.
pub type Presence = before | after | both

pub spec type News =
  | number(reported: u64, current: u64)
  | whole(kind: EventKind, presence: Presence)

// A listener is a position in the list of subscribers.
pub spec data Note { listener: Int, part: Part, news: News }

// Whether the event has the part's path, and the values that go with the news.
pub spec fn tells(event: Event, part: Part, news: News, before: [u8], after: [u8]) -> Bool {
  opaque

  part.has_path(event.path) and match news {
    :number(reported, current) => event.kind is :changed
      and part.node.kind is :scalar(scalar)
      and identical(event.old_value, scalar.decode(reported))
      and identical(event.new_value, scalar.decode(current))
    :whole(kind, presence) => event.kind == kind
      and (if presence is :after {
        event.old_value is :inactive
      } else {
        part.holds(before, event.old_value)
      })
      and (if presence is :before {
        event.new_value is :inactive
      } else {
        part.holds(after, event.new_value)
      })
  }
}
