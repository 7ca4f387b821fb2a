// Lists the rows that a change has edited, for a rule whose proof has to know that it misses none.
import server/store { Indexes, InMemory, SavedKey, Table }

// The keys of the rows that were added, edited or removed.
pub fn changed_keys<K: SavedKey + Key, V: Copy + Owned + Equal, By: Indexes<K, V>>(
  before: Table<K, V, InMemory, By>,
  after: Table<K, V, InMemory, By>,
) -> Set<K> {
  claim if after.has_same_origin(before) {
    every key: K { result.has(key) or before.row(key) == after.row(key) }
  }

  var keys = Set<K>()
  _ = after.all_changes(before, (key, _, _) => {
    keys.add(key)
    true
  })

  // A proof only learns from `all_changes` if its closure is as plain as this one.
  if not after.all_changes(before, (key, _, _) => keys.has(key)) {
    panic("it has just listed them")
  }

  keys
}
