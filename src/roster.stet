// Who works in each territory, with what weight, and who is away.

import bytes { Bytes }

must only panic explicitly

// A person's part of a territory, relative to the others in it. Someone with 0 gets no turn.
pub type Weight = u32

pub type Roster {
  // By territory, and then by person.
  weights: Map<Text, Map<Text, Weight>> = Map(),
  away: Set<Text> = Set(),
}
  // A weight of 0 isn't stored.
  claim every _, team in @weights {
    every _, weight in team { weight > 0 }
  }

pub Roster is Bytes

pub fn Roster.new() -> Roster { Roster {} }

pub fn Roster.weight(self, territory: Str, person: Str) -> Weight {
  team = @weights.get(territory) else return 0
  team.get(person) else 0
}

pub fn Roster.is_away(self, person: Str) -> Bool { @away.has(person) }

// Returns the people who have a weight in a territory, by name, even if they're away.
pub fn Roster.members(self, territory: Str) -> List<Text> {
  claim every person: Text { result.has(person) == (@weight(territory, person) > 0) }

  claim result.all_distinct(person => person)

  team = @weights.get(territory) else return []
  team.keys().sorted()
}

pub fn Roster.set_weight(edit self, territory: Str, person: Str, weight: Weight) {
  claim every place: Text, other: Text {
    is_changed = place == territory and other == person
    @weight(place, other) == if is_changed { weight } else { (old self).weight(place, other) }
  }

  claim every other: Text { @is_away(other) == (old self).is_away(other) }

  edit team = @weights.get_or_insert(territory, Map())
  if weight == 0 { team.swap_remove(person) } else { team[person] = weight }
}

pub fn Roster.set_available(edit self, person: Str, is_available: Bool) {
  claim every other: Text {
    @is_away(other) == if other == person { not is_available } else { (old self).is_away(other) }
  }

  claim every place: Text, other: Text { @weight(place, other) == (old self).weight(place, other) }

  if is_available { @away.swap_remove(person) } else { @away.add(person) }
}
