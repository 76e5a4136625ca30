// Follows one finger, from when it lands on a key until it lifts.

import ./layout { Edit, Key }

pub type Press { pub readonly finger: Int, pub readonly key: Key }

pub fn Press.new(finger: Int, take key: Key) -> Press { Press { finger, key } }

// Returns what the finger would type if it lifted now.
pub fn Press.outcome(self) -> Edit? {
  match @key.action {
    :character(text) => :insert(text)
    :space => :insert(" ")
    :command(command) => command
  }
}
