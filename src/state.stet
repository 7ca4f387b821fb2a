// The stored data, and the rules that every change to it has to follow.
import server/saved_state { Tx }
import server/store
import ./drivers
import ./joins
import ./network { Network, max_roads }
import ./roles { Role }
import ./schedule { Schedule, max_pieces }
import ./schedule_rules
import ./spare_rules

pub data State {
  network: Network = Network {},
  schedule: Schedule = Schedule {},

  // In the order that they were added. The list of members goes by the clock, which can be set
  // back.
  manager_ids: List<Text> = [],
}

pub State is store.Tables

pub const database = saved_state.Database<State>.new()

pub State is saved_state.Stored {
  keeps_members = true

  // This runs after every change, whichever route made it. If a rule is broken, nothing is saved.
  fn rules(before: State, after: State, edit tx: Tx) {
    claim if tx.broken_rule is none { keeps_trips_joined(before.schedule, after.schedule) }

    // A new table won't compile until it's listed here.
    State { network, schedule, manager_ids } = after

    same_fleet = schedule.pieces.all_changes(before.schedule.pieces, (_, _, _) => false)
    by_manager =
      tx.role >= Role.manager.rank or (same_fleet and network.is_unchanged(before.network))
    tx.guard_rule("only the fleet manager changes depots, roads and equipment", by_manager)

    by_clerk = tx.role >= Role.clerk.rank or schedule.has_same_bookings(before.schedule)
    tx.guard_rule("drivers don't change bookings", by_clerk)

    keeps_order = manager_ids.first_items(before.manager_ids.size) == before.manager_ids
    tx.guard_rule("fleet managers stay in the order that they were added", keeps_order)

    tx.guard_rule(
      "the roads and the fleet are within their quotas",
      network.roads.size() <= max_roads and schedule.pieces.size() <= max_pieces,
      message: "There's no room for more of those.",
    )

    guard_schedule(before, after, edit tx)

    are_free = drivers.drivers_are_free(before.schedule, schedule)
    tx.guard_rule("a driver never has two runs at once", are_free)
    if not tx.skips_proof {
      proved require if drivers.no_driver_has_two_runs(before.schedule) {
        drivers.no_driver_has_two_runs(schedule)
      }
    }
  }
}

// If all the trips joined up before a change, they all do after it. This takes for granted that the
// index of trips finds the right ones, and that both schedules are from the same change.
spec fn keeps_trips_joined(before: Schedule, after: Schedule) -> Bool {
  if after.is_edit_of(before) and after.finds_trips() and joins.all_trips_join_up(before) {
    joins.all_trips_join_up(after)
  }
}

pub proof fn new_state_keeps_the_rules() {
  claim joins.all_trips_join_up(State {}.schedule)
  claim drivers.no_driver_has_two_runs(State {}.schedule)
}

fn guard_schedule(before: State, after: State, edit tx: Tx) {
  claim if tx.broken_rule is none { keeps_trips_joined(before.schedule, after.schedule) }

  uses_fleet = schedule_rules.trains_use_the_fleet(before.schedule, after.schedule)
    and schedule_rules.fleet_keeps_its_pieces(before.schedule, after.schedule, tx.now)
  tx.guard_rule("a train is made of the fleet's pieces", uses_fleet)
  if not uses_fleet { return }  // The other rules look up those pieces.

  tx.guard_rule(
    "every piece starts a trip where its previous trip ended",
    joins.trips_join_up(before.schedule, after.schedule),
  )

  tx.guard_rule(
    "a train has its road's limit",
    schedule_rules.trains_have_their_roads_limit(before.schedule, after.schedule, after.network)
      and schedule_rules.roads_suit_their_trains(
        before.network, after.network, after.schedule, tx.now,
      ),
  )

  tx.guard_rule(
    "every trailer of a load gets to its destination",
    schedule_rules.loads_are_delivered(before.schedule, after.schedule),
  )

  tx.guard_rule(
    "a train that has left doesn't change",
    schedule_rules.only_upcoming_legs_change(before.schedule, after.schedule, tx.now),
  )

  tx.guard_rule(
    "a leg is part of one of its booking's runs",
    schedule_rules.legs_belong_to_runs(before.schedule, after.schedule),
  )

  tx.guard_rule(
    "a booking keeps its runs until it's canceled",
    schedule_rules.bookings_keep_their_runs(before.schedule, after.schedule),
  )

  tx.guard_rule(
    "a train is booked to leave as soon as it has its own pieces",
    schedule_rules.trains_leave_when_ready(before.schedule, after.schedule),
  )

  tx.guard_rule(
    "no truck drives back for trailers that a spare one could take as soon",
    spare_rules.drives_back_are_needed(before.schedule, after.schedule),
  )

  tx.guard_rule(
    "a piece that's out of service only finishes its job",
    schedule_rules.out_of_service_pieces_rest(before.schedule, after.schedule, tx.now),
  )

  tx.guard_rule(
    "only stranded bookings are canceled along with another",
    spare_rules.cancels_only_the_stranded(before.schedule, after.schedule, tx.now),
  )
}
