// How the scripts check an answer.

import fieldwatch { Event }

pub data Mismatch { expected: Text, actual: Text }

pub fn check_text(actual: Str, expected: Str) {
  if actual != expected { fail Mismatch { expected, actual } }
}

// The expected events are on one line.
pub fn check_events(events: [Event], expected: Str) {
  check_text(events.map(event => "{event}").join("; "), expected)
}
