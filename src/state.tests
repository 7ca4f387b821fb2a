// These tests break each rule in `State.rules` on purpose. The routes never do, so nothing else
// would notice if a rule were weakened or removed.
import ./cancellation
import ./network { Limit, Road }
import ./piece { Piece }
import ./samples { add_piece, broken_rule, highway, hour }
import ./schedule { Booking, Leg, Load, Run, Schedule }
import ./train { Train, Trailer }

// A leg of booking s that takes an hour, whose truck pulls one empty trailer.
fn leg(
  from: Str,
  to: Str,
  departs: Moment,
  truck: Str = "K1",
  trailer: Str = "T1",
  limit: Limit = 2,
) -> Leg {
  train = Train(truck, [Trailer { code: trailer, cargo: :empty("s") }], [], limit)
  Leg { booking: "s", from, to, departs, arrives: departs + 1h, train }
}

// Adds booking s, which has no load and whose one run has these legs.
fn add_booking(edit state: State, legs: [Leg]) {
  for added in legs { state.schedule.add_leg("s-1", added) }
  (first, last) = (legs[0], legs[legs.size - 1])
  load = Load {
    customer: "Someone",
    from: first.from,
    to: last.to,
    departs: first.departs,
    trailers: 0,
  }

  booking = Booking { load, trailers: [], arrives: last.arrives, run_ids: ["s-1"] }
  state.schedule.bookings.insert("s", booking)
}

// Booking b takes K1 and T1 from A to B at 2:00, and booking c takes them on to C at 5:00.
fn with_two_legs() -> State {
  var state = highway([2, 2], ["K1 T1 K2 T2"])
  samples.book(edit state, "b", "A", "B", 2, 1)
  samples.book(edit state, "c", "B", "C", 5, 1)
  state
}

// Cancels a booking that has one leg, whatever that strands.
fn drop_leg(edit state: State, id: Str) {
  state.schedule.legs.remove(("{id}-1", 0))
  state.schedule.runs.remove("{id}-1")
  _ = state.schedule.bookings.update(id, booking => {
    booking.is_canceled = true
    booking.trailers = []
    booking.run_ids = []
  })
}

fn broken_by(make_edit: fn(edit State), now: Moment = hour(0), role: Role = :manager) -> Text? {
  before = with_two_legs()
  var after = copy before
  make_edit(edit after)
  broken_rule(before, after, now, role)
}

fn broken_by_adding(added: Leg, now: Moment = hour(0)) -> Text? {
  broken_by(state => add_booking(edit state, [added]), now)
}

test "every piece starts a trip where its previous trip ended" {
  rule = "every piece starts a trip where its previous trip ended"
  expect broken_by_adding(leg("C", "B", hour(6))) is none
  expect broken_by_adding(leg("B", "A", hour(6))) == rule  // It's at another depot.
  expect broken_by_adding(leg("C", "B", hour(6) - 1s)) == rule  // It hasn't arrived.
  expect broken_by_adding(leg("B", "A", hour(3))) == rule  // It would miss its next trip.
  expect broken_by_adding(leg("B", "C", hour(5))) == rule  // It's on two trains at once.
  expect broken_by_adding(leg("C", "B", hour(6), trailer: "T2")) == rule  // T2 is still at A.

  expect broken_by(state => drop_leg(edit state, "c")) is none
  expect broken_by(state => drop_leg(edit state, "b")) == rule
}

test "a train is made of the fleet's pieces" {
  rule = "a train is made of the fleet's pieces"
  expect broken_by_adding(leg("A", "B", hour(1), "K2", "T2")) is none
  expect broken_by_adding(leg("A", "B", hour(1), "T2", "K2")) == rule
  expect broken_by_adding(leg("A", "B", hour(1), "K2", "T9")) == rule

  retired = Piece { kind: :truck, first_depot: "A", is_retired: true }
  expect broken_by(state => state.schedule.pieces.remove("K1"), hour(6)) == rule
  expect broken_by(state => state.schedule.pieces.put("K1", retired), hour(5)) == rule
  expect broken_by(state => state.schedule.pieces.put("K1", retired), hour(6)) is none
  expect rule == broken_by(state => {
    state.schedule.pieces.put("K2", retired)
    add_booking(edit state, [leg("A", "B", hour(1), "K2", "T2")])
  })
}

// Unlike a repair, this leaves the piece its trips.
fn mark_out_of_service(edit state: State, code: Str) {
  expect state.schedule.pieces.update(code, piece => piece.is_in_service = false)
}

test "a piece that's out of service only finishes its job" {
  rule = "a piece that's out of service only finishes its job"
  expect broken_by(state => mark_out_of_service(edit state, "K1"), hour(5) - 1s) == rule
  expect broken_by(state => mark_out_of_service(edit state, "K1"), hour(5)) is none

  var before = with_two_legs()
  mark_out_of_service(edit before, each("K2", "T2"))
  var after = copy before
  add_booking(edit after, [leg("A", "B", hour(1), "K2", "T2")])
  expect broken_rule(before, after) == rule
}

test "a truck drives back past one that's out of service" {
  var state = highway([2, 1], ["K1 T1 T2 D1", "K2"])
  mark_out_of_service(edit state, "K2")
  samples.book(edit state, "b", "A", "C", 1, 2)
  expect samples.legs(state, "b")[2..] == ["3 C>B K1", "4 B>C K1 T2"]
}

test "a train has its road's limit" {
  rule = "a train has its road's limit"
  expect broken_by_adding(leg("C", "B", hour(6), limit: 3)) == rule
  expect broken_by_adding(leg("C", "A", hour(6))) == rule  // There's no such road.

  narrow = Road { minutes: 60, max_trailers: 1 }
  expect broken_by(state => state.network.roads.put(("A", "B"), narrow)) == rule
  expect broken_by(state => state.network.roads.remove(("A", "B"))) == rule
  expect broken_by(state => state.network.roads.remove(("A", "B")), hour(2)) is none
}

test "a train that has left doesn't change" {
  rule = "a train that has left doesn't change"
  expect broken_by(state => drop_leg(edit state, "c"), hour(5) - 1s) is none
  expect broken_by(state => drop_leg(edit state, "c"), hour(5)) == rule
  expect broken_by_adding(leg("C", "B", hour(6)), hour(6)) == rule
}

test "only the fleet manager changes depots, roads and equipment" {
  rule = "only the fleet manager changes depots, roads and equipment"
  expect broken_by(state => state.network.depots.remove("C"), role: :clerk) == rule
  expect broken_by(state => state.network.roads.remove(("A", "B")), role: :clerk) == rule
  expect broken_by(state => state.schedule.pieces.remove("T2"), role: :clerk) == rule
  expect broken_by(state => state.schedule.pieces.remove("T2"), role: :manager) is none
}

test "every trailer of a load gets to its destination" {
  rule = "every trailer of a load gets to its destination"
  expect broken_by(state => state.schedule.legs.remove(("c-1", 0))) == rule
  expect broken_by_editing_b(booking => booking.load.customer = "Someone else") is none
  expect broken_by_editing_b(booking => booking.load.to = "C") == rule
  expect broken_by_editing_b(booking => booking.load.from = "C") == rule
  expect broken_by_editing_b(booking => booking.load.trailers = 2) == rule
  expect broken_by_editing_b(booking => booking.trailers = ["T2"]) == rule
  expect broken_by_editing_b(booking => booking.is_canceled = true) == rule
}

// K2 takes T2 from one depot to the other and back, in two hours.
fn broken_by_borrowing(before: State, from: Str, to: Str, departs: Moment, limit: Limit) -> Text? {
  var after = copy before
  add_booking(edit after, [
    leg(from, to, departs, "K2", "T2", limit),
    leg(to, from, departs + 1h, "K2", "T2", limit),
  ])

  broken_rule(before, after)
}

test "a loaded trailer can't be borrowed while it waits for its next train" {
  rule = "every trailer of a load gets to its destination"

  // K2 is entered after the booking, so that T2 has to wait for K1 to come back.
  var on_its_way = highway([2, 1], ["K1 T1 T2 D1"])
  samples.book(edit on_its_way, "b", "A", "C", 2, 2)
  add_piece(edit on_its_way, "K2", "B")
  expect broken_by_borrowing(on_its_way, "B", "A", hour(3), 2) == rule

  var at_its_origin = highway([1], ["K1 T1 T2"])
  samples.book(edit at_its_origin, "b", "A", "B", 3, 2)
  add_piece(edit at_its_origin, "K2", "A")
  expect broken_by_borrowing(at_its_origin, "A", "B", hour(3), 1) == rule
  expect broken_by_borrowing(at_its_origin, "A", "B", hour(1) + 1s, 1) == rule  // It's back late.
  expect broken_by_borrowing(at_its_origin, "A", "B", hour(1), 1) is none  // It isn't loaded yet.
}

fn broken_by_editing_b(make_edit: fn(edit Booking)) -> Text? {
  broken_by(state => { _ = state.schedule.bookings.update("b", make_edit) })
}

test "drivers don't change bookings" {
  expect broken_by(state => drop_leg(edit state, "c"), role: :clerk) is none
  expect broken_by(state => drop_leg(edit state, "c"), role: :driver)
    == "drivers don't change bookings"
}

fn broken_by_listing(manager_ids: [Text]) -> Text? {
  before = State { manager_ids: ["meg", "max"] }
  var after = copy before
  after.manager_ids = manager_ids
  broken_rule(before, after)
}

test "fleet managers stay in the order that they were added" {
  rule = "fleet managers stay in the order that they were added"
  expect broken_by_listing(["meg", "max", "abe"]) is none
  expect broken_by_listing(["max", "meg"]) == rule
  expect broken_by_listing(["meg"]) == rule
}

// Adds booking s, with a leg from C at 6:00, and then makes another edit in the same change.
fn broken_by_adding_and(make_edit: fn(edit Schedule)) -> Text? {
  broken_by(state => {
    add_booking(edit state, [leg("C", "B", hour(6))])
    make_edit(edit state.schedule)
  })
}

test "a leg is part of one of its booking's runs" {
  rule = "a leg is part of one of its booking's runs"
  expect broken_by_adding_and(_ => {}) is none
  expect broken_by_adding_and(it => it.runs.remove("s-1")) == rule
  expect broken_by_adding_and(it => { _ = it.runs.update("s-1", run => run.booking = "b") }) == rule
  expect broken_by_adding_and(it => { _ = it.runs.update("s-1", run => run.truck = "K2") }) == rule
  expect broken_by_adding_and(it => { _ = it.runs.update("s-1", run => run.departs += 1s) }) == rule
  expect broken_by_adding_and(it => { _ = it.runs.update("s-1", run => run.arrives -= 1s) }) == rule
  expect rule
    == broken_by_adding_and(it => { _ = it.bookings.update("s", booking => booking.run_ids = []) })
}

// Booking b takes a double from A to B at 2:00, and booking c takes K2 by itself at 5:00.
fn broken_by_rebooking(make_edit: fn(edit Schedule)) -> Text? {
  var before = highway([2], ["K1 K2 T1 T2 T3 D1 D2"])
  samples.book(edit before, "b", "A", "B", 2, 2)
  samples.book(edit before, "c", "A", "B", 5, 0)
  var after = copy before
  make_edit(edit after.schedule)
  broken_rule(before, after)
}

fn broken_by_editing_leg(run_id: Str, make_edit: fn(edit Leg)) -> Text? {
  broken_by_rebooking(it => { _ = it.legs.update((run_id, 0), make_edit) })
}

test "a booking keeps its runs until it's canceled" {
  rule = "a booking keeps its runs until it's canceled"
  expect broken_by_rebooking(it => it.legs.remove(("c-1", 0))) == rule
  expect broken_by_rebooking(it => it.runs.remove("c-1")) == rule
  expect broken_by_rebooking(it => it.runs.put("c-2", it.run("c-1"))) == rule
  expect broken_by_rebooking(it => { _ = it.runs.update("c-1", run => run.arrives += 1s) }) == rule
  expect broken_by_rebooking(it => { _ = it.runs.update("c-1", run => run.driver = "dot") }) is none
  expect rule
    == broken_by_rebooking(it => { _ = it.bookings.update("c", booking => booking.run_ids = []) })

  expect broken_by_editing_leg("c-1", it => it.train.add_empty("T3", none, "b")) is none
  expect broken_by_editing_leg("b-1", it => it = Leg { ..it, arrives: it.arrives - 1s }) == rule
  expect rule
    == broken_by_editing_leg("b-1", it => { it.train = Train("K1", it.train.trailers, ["D2"], 2) })
}

// Gives booking b another truck and dolly, in the change that cancels c.
fn broken_by_standing_in(make_edit: fn(edit Run)) -> Text? {
  broken_by_rebooking(it => {
    _ = cancellation.cancel(edit it, :booking("c"), [], hour(0))
    _ = it.legs.update(("b-1", 0), was => {
      was.train = Train("K2", was.train.trailers, ["D2"], 2)
    })

    _ = it.runs.update("b-1", run => run.truck = "K2")
    _ = it.runs.update("b-1", make_edit)
  })
}

test "a stand-in changes only which pieces go" {
  rule = "a booking keeps its runs until it's canceled"
  expect broken_by_standing_in(_ => {}) is none
  expect broken_by_standing_in(run => run.driver = "dot") == rule
  expect broken_by_standing_in(run => run.arrives += 1s) == rule
}

// Gives K2 a double's run from A to C and the first `count` of its legs, and makes another edit.
fn broken_by_choosing(count: Int, make_edit: fn(edit Schedule)) -> Text? {
  var before = highway([3, 3], ["K1 K2 T1 T2 D1", "T3 D2"])
  samples.book(edit before, "b", "A", "C", 2, 2)
  var after = copy before
  _ = after.schedule.runs.update("b-1", run => run.truck = "K2")
  for i in 0..count { replace_piece(edit after.schedule, i, "K1", "K2") }
  make_edit(edit after.schedule)
  broken_rule(before, after, role: :clerk)
}

fn replace_piece(edit schedule: Schedule, position: Int, code: Text, new_code: Text) {
  expect schedule.legs.update(("b-1", position), was => {
    was.train = was.train.with_codes(Map.of_pairs([(code, new_code)]))
  })
}

test "a chosen truck makes every leg of its run, which is otherwise as it was" {
  rule = "a booking keeps its runs until it's canceled"
  expect broken_by_choosing(2, _ => {}) is none
  expect broken_by_choosing(0, _ => {}) == rule
  expect broken_by_choosing(1, _ => {}) == "every piece starts a trip where its previous trip ended"
  expect broken_by_choosing(2, it => replace_piece(edit it, 1, "D1", "D2")) == rule
  expect broken_by_choosing(2, it => { _ = it.runs.update("b-1", run => run.driver = "dot") })
    == rule
  expect broken_by_choosing(2, it => { _ = it.runs.update("b-1", run => run.arrives += 1s) })
    == rule
  expect rule == broken_by_choosing(2, it => {
    _ = it.legs.update(("b-1", 1), was => was.train.add_empty("T3", "D2", "b"))
  })
}

test "a booked run can't be given a detour while its truck waits" {
  var before = highway([1, 3], ["K1 K2 T1 T2 T3", "D1 D2"])
  samples.book(edit before, "b", "A", "C", 1, 3)
  expect samples.legs(before, "b")[3..] == ["1 A>B K2 T2", "4 B>C K2 T1 D1 T2 D2 T3"]

  var after = copy before
  train = Train("K2", [], [], 1)
  out = Leg { booking: "b", from: "B", to: "A", departs: hour(2), arrives: hour(3), train }
  back = Leg { ..out, from: "A", to: "B", departs: hour(3), arrives: hour(4) }
  after.schedule.legs.insert(("b-2", 2), out)
  after.schedule.legs.insert(("b-2", 3), back)
  expect broken_rule(before, after) == "a booking keeps its runs until it's canceled"
}

// K2 takes T2 to B, where it arrives at 2:00, and goes on to C.
fn broken_by_going_on(departs: Moment) -> Text? {
  broken_by(state => add_booking(edit state, [
    leg("A", "B", hour(1), "K2", "T2"),
    leg("B", "C", departs, "K2", "T2"),
  ]))
}

test "a train is booked to leave as soon as it has its own pieces" {
  expect broken_by_going_on(hour(2)) is none
  expect broken_by_going_on(hour(2) + 1s)
    == "a train is booked to leave as soon as it has its own pieces"
}

test "a saved run may still wait for nothing, or drive back past a spare truck" {
  var before = highway([2], ["K1 T1 T2 K2"])
  train = Train("K1", [Trailer { code: "T2", cargo: :loaded }], [], 2)
  add_booking(edit before, [
    leg("A", "B", hour(1)),
    leg("B", "A", hour(2)),
    Leg { ..leg("A", "B", hour(9)), train },
  ])

  var after = copy before
  _ = after.schedule.runs.update("s-1", run => run.driver = "dot")
  after.network.roads.put(("A", "B"), Road { minutes: 60, max_trailers: 3 })
  expect after.schedule.apply_limit(("A", "B"), 3, hour(0)).is_empty()
  expect broken_rule(before, after) is none
}

// K1 drives back to B, and leaves again with T2 at 5:00. The same change brings K2 there.
fn broken_by_a_spare_truck(arrives: Moment) -> Text? {
  before = highway([2, 1], ["K1 T1 T2 D1", "", "K2 T3"])
  var after = copy before
  samples.book(edit after, "b", "A", "C", 2, 2)
  add_booking(edit after, [leg("C", "B", arrives - 1h, "K2", "T3", limit: 1)])
  broken_rule(before, after)
}

test "no truck drives back for trailers that a spare one could take as soon" {
  expect broken_by_a_spare_truck(hour(5) + 1s) is none
  expect broken_by_a_spare_truck(hour(each(2, 5)))
    == "no truck drives back for trailers that a spare one could take as soon"
}

// All but the last are said to be stranded.
fn broken_by_canceling(before: State, ids: [Str]) -> Text? {
  var after = copy before
  for id in ids {
    _ = cancellation.cancel(edit after.schedule, :booking(id), [], hour(0))
    _ = after.schedule.bookings.update(id, booking => booking.is_stranded = ids.last() != id)
  }

  broken_rule(before, after)
}

test "only stranded bookings are canceled along with another" {
  rule = "only stranded bookings are canceled along with another"
  expect broken_by_canceling(with_two_legs(), ["c", "b"]) is none

  var both = with_two_legs()
  for id in ["c", "b"] { drop_leg(edit both, id) }
  expect broken_rule(with_two_legs(), both) == rule

  // Without b and c, the truck and trailer are still at A for d.
  var shuttle = highway([1], ["K1 T1"])
  samples.book(edit shuttle, "b", "A", "B", 1, 1)
  samples.book(edit shuttle, "c", "B", "A", 2, 1)
  samples.book(edit shuttle, "d", "A", "B", 3, 1)
  expect broken_by_canceling(shuttle, ["d", "c", "b"]) == rule

  // Booking d has a truck of its own, and its trailer is an empty on b's run.
  var fetching = highway([2, 2], ["K1 K3 T1 T2 D1", "K2"])
  samples.book(edit fetching, "b", "A", "C", 1, 1)
  samples.book(edit fetching, "c", "A", "C", 9, 0)
  samples.book(edit fetching, "d", "B", "A", 5, 1)
  expect broken_by_canceling(fetching, ["d", "b"]) is none
  expect broken_by_canceling(fetching, ["d", "c"]) == rule
}

test "no booking is canceled as stranded if the spares that are left would have done" {
  var state = with_two_legs()
  add_piece(edit state, "K3", "B")
  expect broken_by_canceling(state, ["c", "b"]) is none

  // Booking c leaves B at 5:00, and this brings a trailer there.
  departs = each(4, 5)
  samples.book(edit state, "d", "A", "B", departs, 1)
  expect (broken_by_canceling(state, ["c", "b"]) is none) == (departs == 5)
}

// Dot has a run from 2:00 to 4:00, and is then given one that takes an hour.
fn broken_by_assigning(driver: Text, departs: Int) -> Text? {
  var before = highway([1, 1], ["K1 K2"])
  samples.book(edit before, "b", "A", "C", 2, 0)
  samples.book(edit before, "c", "A", "B", departs, 0)
  _ = before.schedule.runs.update("b-1", run => run.driver = "dot")
  var after = copy before
  _ = after.schedule.runs.update("c-1", run => run.driver = driver)
  broken_rule(before, after)
}

test "a driver never has two runs at once" {
  expect broken_by_assigning("dot", each(2, 3)) == "a driver never has two runs at once"
  expect broken_by_assigning("dot", each(1, 4)) is none
  expect broken_by_assigning("dan", 2) is none
}
