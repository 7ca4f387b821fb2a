# Notes

README.md explains the words that are used here.

## Rules that must always hold

1. Every piece starts a trip where its previous trip ended, and not before it has got there.
2. Each train has one dolly for every trailer after the first.
3. No train is longer than its road allows.
4. Every trailer of a booked load gets to the load's destination, and a load never changes trailers
   on its way.
5. Canceling a run names every later booking that it would strand and no other, and no booking is
   canceled unless the clerk named it.
6. Once a train has left, it doesn't change, and nor does a pick-up or a drop that has been made.
   Picking up and dropping as the coupling list says gives each leg's train, and the pieces that
   stay coupled keep their order.
7. Only the fleet manager changes depots, roads and equipment, and drivers change no booking.
8. Until it's canceled, a booking keeps its runs, with their ids, roads, times and numbers of loaded
   trailers. A stand-in or a chosen truck changes only which pieces go, so it changes no driver and
   cancels no booking.
9. A driver never has two runs at once.
10. As it's booked, every train leaves at the load's departure time, or else at the moment that the
    last of its own truck, loaded trailers and dollies gets to the depot.
11. No truck is booked to drive back for trailers that a spare truck at their depot could take as
    soon.
12. Only a fleet manager can set another person's password, and nobody can dismiss the newest fleet
    manager.
13. No booking is canceled as stranded if the spares that are left afterwards could have stood in for
    all that it lacked. That holds even past the search's limit, which README.md gives. Within the
    limit, none is named as stranded if there's any way for spares to carry it with all the kept ones.
14. A piece that's out of service is given no trip, and makes none beyond the job that it had set out
    on.
15. When choosing a truck gets 200, the run has the truck that the clerk chose.

## Other rules

**Spares**
- A piece is spare only after its last booked trip, even if it stands idle before that. So none is
  swapped to make room for a new booking.
- It's spare from the moment that it arrives, since a road's `minutes` include coupling, loading and
  rest. A newly entered piece counts as having always been at its depot.
- While a load is being booked, a truck that has finished its part of it is spare, and one whose
  train is waiting for a dolly isn't.
- In a cancellation or a repair, a piece that can't make its next trip is spare, since it loses that
  trip either way. A stranded booking holds on to no spare, and frees its own pieces. But a load that
  has left frees no piece in the middle of a job, even where a refusal names it.
- A truck that a clerk replaces on a run is spare from the end of its trip before that run.

**Booking**
- A load takes the route with the least driving time, whatever its limits. It leaves exactly at
  `departs`, and all its trailers and a truck have to be at its depot by then.
- Trains are as long as each road allows. A load that's longer than that goes in several, and
  they're joined up again where the limit grows.
- A load is refused if its first depot lacks the dollies for full trains. Further on, a train has
  the dollies that are there, or can be fetched, by the time that it could leave in full.
- A train that's cut short takes the trailers that came first, and leaves as soon as they, its
  dollies and a truck are there. While it waits for a dolly, the next train may pass it.
- Where a loaded trailer is dropped because the limit shrinks, a spare truck at that depot takes it
  on, unless one of the booking's own can drive back and get it away strictly sooner.
- A truck doesn't drive back just to bring a dolly. So a train is cut short where its only dolly
  would have come behind such a truck, and that can make the load later.
- Trains get their trucks in the order that their trailers came. So while one waits for a dolly,
  another truck may drive back for the next.
- A truck is never fetched. To move one, book a load of 0 trailers.
- Of the pieces that will do, a booking keeps its own, and otherwise takes the last to arrive.

**Empty trailers**
- One is added only when a depot will be short of a trailer or a dolly, only to legs that have room
  and haven't left, and never changes a run's times. It takes the latest runs that will do, and may
  change from one to another.
- Empties are fetched one at a time, and none is rearranged for the next. So if the first takes the
  only run that the second could have caught, the load is refused.
- An empty needs a dolly unless it's straight behind a truck that was running light. It keeps the
  one that it has, picks up a spare on its way, or leaves one, as each leg needs. A way on which it
  brings a dolly with it is preferred.
- A dolly is fetched under an empty trailer, or between two behind a truck that was running light.
  Those two either arrive together or are both spare at the depot that they leave. What isn't needed
  any further stays where it's dropped.
- Nothing is added behind a first trailer that's an empty for another booking.

**Coupling lists**
- A leg's `drop` may change until it arrives, since empty trailers may still be put on or taken off
  the next leg.
- A truck that waits at a depot drops its empty trailers there, and any dolly that another run needs
  meanwhile, even if it then picks them up again.
- Pieces that change places between two legs are dropped and picked up again, along with all that's
  behind them.

**Canceling**
- Canceling a run cancels its whole booking, and takes off the empty trailers that were added for
  it and haven't left. The booking stays on the list, and its runs are removed.
- Whether a booking is stranded is judged with all the stranded ones gone, so one whose piece then
  never leaves is kept.
- A run goes without an empty trailer if there's no spare for it or for its dolly. If that was its
  first, the next goes straight behind the truck, and leaves its dolly.
- A booking that has left can't be canceled, and nor can one that would strand it.
- An id in `also_cancel` that isn't stranded is ignored.

**Stand-ins**
- Of the spares that are at the depot in time, the last to arrive stands in, and then the code that
  sorts first. Nothing is fetched.
- A stand-in for a loaded trailer has to be there by the load's `departs`, even for a later train.
- The booking that was made first gets a spare, and an empty trailer counts for the booking that it's
  fetched for. If two could each go only with the other's pieces, the first is kept.
- A run goes without an empty, on some legs or all, if that saves a booking and the one that it's
  fetched for can take spares instead. Otherwise it rides, whether or not it's needed.
- If that empty would have taken a spare, it's left off even at the cost of a still later booking.
  Its own booking takes a spare on the spot, and the saved one gets the empty's, since both were
  booked first. An empty that has its own pieces is only left off if that strands nobody.
- A booking that would otherwise be stranded may leave one of its own pieces to an earlier train, its
  own or another's, and take a spare. Where bookings hang on one another in a circle, rule 13 comes
  before the order of booking.
- `changed` has the kept bookings in whose runs a piece was replaced, in order of departure. For an
  empty trailer, that's the booking whose run pulls it. Only losing an empty doesn't count.

**Repairs**
- A piece that's taken out of service finishes the job that it has set out on: a truck its run, a
  loaded trailer its journey, and any other its legs until the coupling list drops it. It gives up
  its other trips, and stand-ins, stranded bookings and refusals follow as for a cancellation.
- A loaded trailer hasn't set out while it waits at its first depot, even if the rest of its load has
  left. So it's replaced by a spare that was there by the load's `departs`. With none, the answer is
  409 `would_strand_under_way`.
- Nothing is swapped back when a piece is put back in service.
- Taking it out again, or putting it back again, succeeds and changes nothing. An unknown or retired
  code gets 404.

**Choosing a truck**
- A run's truck may be chosen until its first train leaves, even if its booking's other runs have
  left.
- These are judged in order: an unknown run (404), one that has left (409 `already_left`), a code
  that's unknown, retired or not a truck's (400 `not_a_truck`), the truck that it already has (200),
  and one that isn't spare where and when the run begins (409 `not_spare`).
- Any text that's no truck's code gets `not_a_truck`, even `k2`. A body with no text for `truck` gets
  400 before the run is looked at.
- A choice isn't remembered. A cancellation, a repair or a choice for one of that truck's earlier
  runs may replace it like any other. A choice's answer doesn't list the later runs that it changes.
- Nothing is planned again, so a train keeps its wait and a run its drive back.

**Roads and equipment**
- A road goes both ways, and two depots have at most one between them.
- A road can't be closed, or have its limit lowered, while that would break a train that has yet to
  drive it. A new time or a higher limit doesn't rearrange what's booked.
- A load that has left can't be rerouted, so such a change ahead of it is refused until it has set
  out on that road.
- A piece can be retired once its trips are over. Its code can be used again only if it never moved.

**Staff**
- A driver may set out on one run at the moment that another ends, and can be changed until the run
  is over. Dismissing a driver leaves their unfinished runs with none.
- A fleet manager chooses a clerk's or a driver's first password, and any that replaces a forgotten
  one, and so knows it until they change it.
- Setting a password gets 400 if hiring would refuse it, then 404 for an unknown or dismissed id,
  and then 403 for a fleet manager's id, even the caller's own.
- Fleet managers who were saved before the service recorded their order count as the earliest, by
  the clock's time when each was added.
- A dismissed fleet manager's login gets 401, and a dismissed clerk's or driver's gets 403. Their
  names can't be used again.

**Sizes**
- A code has 1 to 20 capital letters, digits or dashes. A load has up to 20 trailers, and departs
  within ten years. A road allows 1 to 10 trailers, and takes up to a week.
- There may be 5,000 roads and 10,000 pieces, counting retired ones.
- A booking of tens of thousands of legs, or one that searches thousands of busy roads for dollies
  at several depots, runs out of time, gets 422 and changes nothing. So does a cancellation that
  strands some 15,000 long trains or more short ones. Cancel such a chain in parts, from its end.
- One stand-in or chosen truck can take over about 150,000 legs in long runs, 100,000 runs of one leg,
  or 30,000 with the longest trains. Stand-ins can make up about 50,000 whole short trains, or 10,000
  long ones. Much more gets 422 or 413, and changes nothing.
- On a schedule where most bookings hang on one another, a cancellation or a repair takes up to about
  a second with 4,000 bookings ahead, and four with 7,000. With 15,000 it may get 422.
- Other writes wait for a long cancellation, repair or choice of truck, or for a new limit on a road
  with many trains ahead. Each can take up to ten seconds.
