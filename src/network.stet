// The depots.
import server/store

pub type DepotName = Text
  where not it.is_blank() and it.char_count() <= 100, "must have 1 to 100 characters"

pub data Depot { name: DepotName }

pub data Network { depots: store.Table<Text, Depot> = store.Table() }
pub Network is store.Tables

pub fn Network.is_unchanged(self, before: Network) -> Bool {
  @depots.all_changes(before.depots, (_, _, _) => false)
}
