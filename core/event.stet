// What a subscriber is told.

import ./path { FieldPath }
import ./value { Value }

// A watcher never gives out the same one twice. It only means something to that watcher.
pub type Subscription = distinct Int

// It was ended by `unsubscribe`, or else this watcher never gave it out.
pub data SubscriptionEnded { subscription: Subscription }

pub SubscriptionEnded is Shown {
  fn text(self) -> Text { "subscription {@subscription} has ended" }
}

pub type EventKind =
  | changed  // A field has a new value.
  | added  // A count grew or a key appeared, so this element, or one around this part, is active.
  | removed  // A count shrank or a key vanished, so it no longer is.
  | replaced  // The tag of this union, or of the one around this part, changed.

pub data Event {
  subscription: Subscription,
  kind: EventKind,
  path: FieldPath,
  old_value: Value,
  new_value: Value,
}

pub Event is Shown {
  fn text(self) -> Text { "{@path} {@kind.name}: {@old_value} -> {@new_value}" }
}

// A part and its current value.
pub data Reading { path: FieldPath, value: Value }
