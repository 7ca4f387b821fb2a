// The stored data, and the rules that every change to it has to follow.
import server/saved_state { Tx }
import server/store
import ./network { Network, max_roads }
import ./roles { Role }

pub data State { network: Network = Network {} }
pub State is store.Tables

pub const database = saved_state.Database<State>.new()

pub State is saved_state.Stored {
  keeps_members = true

  // This runs after every change, whichever route made it. If a rule is broken, nothing is saved.
  fn rules(before: State, after: State, edit tx: Tx) {
    State { network } = after  // A new table won't compile until it's listed here.

    by_manager = tx.role >= Role.manager.rank or network.is_unchanged(before.network)
    tx.guard_rule("only the fleet manager changes the network", by_manager)

    tx.guard_rule(
      "the roads are within their quota",
      network.roads.size() <= max_roads,
      message: "There are too many roads.",
    )
  }
}
