// Keeps a list in ascending order as items come and go.

pub fn add<T: Ordered + Owned>(edit items: List<T>, take item: T) {
  items.insert(items.partition_point(other => other < item), item)
}

pub fn remove<T: Ordered + Owned>(edit items: List<T>, item: T) {
  removed = items.remove(items.partition_point(other => other < item))
  if removed != item { panic("only an item that was added is removed") }
}
