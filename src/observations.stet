// The tracked days as the fit sees them, and the groups of them that share an effect.
import ./levels { level_of }
import ./medians { Point }
import ./visits { Count }
import ./weeks { Place }

// A tracked day. Broken days have no Observation, so the fit can't see them.
pub data Observation { day: Int, place: Place, visits: Count }

pub fn points_of(observed: [Observation]) -> List<Point> {
  observed.map(seen => Point { day: seen.day, value: level_of(seen.visits) })
}

// The positions of observations that share an effect.
pub type Group = List<Int>

pub spec fn is_ascending(group: Group) -> Bool {
  every a in 0..group.size {
    every b in 0..a { group[b] < group[a] }
  }
}

// Gathers the observations that have the same key, and leaves out those that have none.
pub inline fn groups<K: Key + Copy + Owned>(
  observed: [Observation],
  min_size: Int,
  key: fn(Place) -> K?,
) -> List<Group> {
  positions_by_key(observed.map(seen => key(seen.place)), min_size)
}

fn positions_by_key<K: Key + Copy + Owned>(keys: [K?], min_size: Int) -> List<Group> {
  claim every a in 0..keys.size {
    every b in 0..keys.size {
      if min_size <= 2 and a != b and keys[a] is not none and keys[a] == keys[b] {
        any group in result { group.has(a) }
      }
    }
  }

  claim every group in result {
    is_ascending(group) and every a in group {
      0 <= a < keys.size and every b in 0..keys.size { group.has(b) == (keys[a] == keys[b]) }
    }
  }

  var by_key = Map<K, Group>()
  for at, key in keys {
    invariant every listed, group in by_key {
      is_ascending(group) and (every a in group { 0 <= a < at and keys[a] == listed })
    }

    invariant every b in 0..at {
      if keys[b] is some(listed) { by_key.get(listed) is some(group) and group.has(b) }
    }

    if key is some(shared_key) { by_key.get_or_insert(shared_key, []).push(at) }
  }

  by_key.values().filter(group => group.size >= min_size)
}
