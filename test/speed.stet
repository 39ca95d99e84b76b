// Checks each promise about speed, for which speed/ has a file. They're one script, since scripts
// run side by side and would disturb each other's times.

import ./speed/ended_subscriptions
import ./speed/keys
import ./speed/noise
import ./speed/redrawing
import ./speed/uncovered_changes

fn main() {
  // These are the three parts of the rule about slow updates in NOTES.md.
  noise.check()
  uncovered_changes.check()
  ended_subscriptions.check()

  // These are costs that README.md gives under "Speed".
  keys.check()
  redrawing.check()
}
