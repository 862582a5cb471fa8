// What has happened, period by period.

import ./notice { Refusal }

must only panic explicitly

pub type Journal {
  // The names of the closed periods, oldest first.
  pub readonly closed: Set<Text> = Set(),
}

pub fn Journal.new() -> Journal { Journal {} }

// Gives the open period its name, and opens the next.
pub fn Journal.close(edit self, name: Str) fails Refusal {
  if name.is_empty() { fail :empty_period_name }
  if @closed.has(name) { fail :duplicate_period }
  @closed.add(name)
}
