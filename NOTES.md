# Notes

## Open questions about the spec

1. **May an unneeded empty be left off at the cost of a booking that was made later still?** Yes, if
   the empty would have taken a spare. Its booking then takes one on the spot, and the load in between
   gets the empty's, since both were booked first. An empty that has its own pieces is only left off
   if that strands nobody.

## Rules that must always hold

1. Every piece starts a trip where its previous trip ended, and not before it has got there.
2. Each train has one dolly for every trailer after the first.
3. No train is longer than its road allows.
4. Every trailer of a booked load gets to the load's destination.
5. Canceling a run names every later booking that it would strand and no other, and no booking is
   canceled unless the clerk named it.
6. Once a train has left, it doesn't change, and nor does a pick-up or a drop that has been made.
   Picking up and dropping as the coupling list says gives each leg's train.
7. Only the fleet manager changes depots, roads and equipment, and drivers change no booking.
8. Until it's canceled, a booking keeps its runs, with their ids, roads, times and numbers of loaded
   trailers. A stand-in changes only which pieces go, and no driver. A load never changes trailers
   on its way.
9. A driver never has two runs at once.
10. As it's booked, every train leaves at the load's departure time, or else at the moment that the
    last of its own truck, loaded trailers and dollies gets to the depot.
11. No truck is booked to drive back for trailers that a spare truck at their depot could take as
    soon.
12. Only a fleet manager can set another person's password, and nobody can dismiss the newest fleet
    manager.
13. No booking is canceled as stranded if the spares that are left afterwards could have stood in for
    all that it lacked.
14. A piece that's out of service is given no trip, and makes none beyond the job that it had set out
    on.
15. Choosing a truck cancels no booking, and changes no run's id, roads, times or driver.
16. When choosing a truck gets 200, the run has the truck that the clerk chose.
17. Within the limit that README.md gives, no booking is named as stranded if spares could carry it
    along with all the kept ones.
18. Pieces that stay coupled from one leg to the next keep their order.

## Other rules

**Booking**
- A load takes the route with the least driving time, whatever its limits. It leaves exactly at
  `departs`, and all its trailers and a truck have to be at its depot by then.
- A road's `minutes` include coupling, loading and rest, so a piece may leave the moment it arrives.
- Trains are as long as each road allows. A load that's longer than that goes in several, and
  they're joined up again where the limit grows.
- A load is refused if its first depot lacks the dollies for full trains. Further on, a train has
  the dollies that are there, or can be fetched, by the time that it could leave in full.
- A train that's cut short takes the trailers that came first, and leaves as soon as they, its
  dollies and a truck are there. While it waits for a dolly, the next train may pass it.
- A loaded trailer that's dropped where the limit shrinks is still delivered, under the same
  booking. A spare truck at that depot takes it on, unless one of the booking's own can drive back
  and get it away strictly sooner. A truck that has finished its part of the load there is spare.
- A truck doesn't drive back just to bring a dolly. So a train is cut short where its only dolly
  would have come behind such a truck, and that can make the load later.
- Trains get their trucks in the order that their trailers came, and a truck isn't spare while its
  train waits for a dolly. So another may drive back for the next train.
- No piece is swapped to make room for a new booking. So it's spare only after its last booked trip,
  even if it stands idle before that.
- A truck is never fetched. To move one, book a load of 0 trailers.
- Of the pieces that will do, a booking keeps its own, and otherwise takes the last to arrive.

**Empty trailers**
- One is added only when a depot will be short of a trailer or a dolly, only to legs that have room
  and haven't left, and never changes a run's times. It takes the latest runs that will do, and may
  change from one to another.
- Empties are fetched one at a time, and none is rearranged for the next. So if the first takes the
  only run that the second could have caught, the load is refused.
- An empty needs a dolly unless it's straight behind a truck that was running light. It keeps the
  one that it has, picks up a spare on its way, or leaves one, as each leg needs. A way on which it
  brings a dolly with it is preferred.
- A dolly is fetched under an empty trailer, or between two behind a truck that was running light.
  Those two either arrive together or are both spare at the depot that they leave. What isn't needed
  any further stays where it's dropped.
- Nothing is added behind a first trailer that's an empty for another booking.

**Coupling lists**
- A leg's `drop` may change until it arrives, since empty trailers may still be put on or taken off
  the next leg.
- A truck that waits at a depot drops its empty trailers there, and any dolly that another run needs
  meanwhile, even if it then picks them up again.
- Pieces that change places between two legs are dropped and picked up again, along with all that's
  behind them.

**Canceling**
- Canceling a run cancels its whole booking, and takes off the empty trailers that were added for
  it and haven't left. The booking stays on the list, and its runs are removed.
- A cancellation that would strand other bookings is refused with their names. It goes ahead, taking
  them with it, when the clerk sends those names back.
- A booking is stranded if one of its own trains would lack a piece that no spare can stand in for.
  That's judged with all the stranded bookings gone, so one whose piece then never leaves is kept.
- A run goes without an empty trailer if there's no spare for it or for its dolly. If that was its
  first, the next goes straight behind the truck, and leaves its dolly.
- A booking that has left can't be canceled, and nor can one that would strand it.
- An id in `also_cancel` that isn't stranded is ignored.

**Stand-ins**
- A spare is in service, and at the depot in time with no more trips booked. The last to arrive
  stands in, and then the code that sorts first. It also makes the missing piece's later trips.
  Nothing is fetched, and no train is delayed.
- A piece that can't make its next trip counts as spare, since it loses that trip either way.
- A load that has left frees no piece in the middle of a job, even where a refusal names it.
- A stand-in for a loaded trailer has to be there by the load's `departs`, even for a later train.
- The booking that was made first gets a spare, and an empty trailer counts for the booking that it's
  fetched for. A stranded booking holds on to no spare, and frees its own pieces. If two could each
  go only with the other's pieces, the first is kept.
- A run goes without an empty, on some legs or all, if that saves a booking and the one that it's
  fetched for can take spares instead. That goes even for an empty that lacks nothing. Otherwise it
  still rides, whether or not it's needed.
- A booking that would otherwise be stranded may leave one of its own pieces to an earlier train, its
  own or another's, and take a spare. Where bookings hang on one another in a circle, rules 13 and 17
  come before the order of booking.
- `changed` has the kept bookings in whose runs a piece was replaced, in order of departure. For an
  empty trailer, that's the booking whose run pulls it. Only losing an empty doesn't count.

**Repairs**
- A piece that's taken out of service finishes the job that it has set out on: a truck its run, a
  loaded trailer its journey, and any other its legs until the coupling list drops it. It gives up
  its other trips, and stand-ins, stranded bookings and refusals follow as for a cancellation.
- A loaded trailer hasn't set out while it waits at its first depot, even if the rest of its load has
  left. So it's replaced by a spare that was there by the load's `departs`. With none, the answer is
  409 `would_strand_under_way`.
- It's never spare until it's put back, and nothing is swapped back then. It can still be retired.
- Taking it out again, or putting it back again, succeeds and changes nothing. An unknown or retired
  code gets 404.

**Choosing a truck**
- A clerk or a fleet manager may choose a run's truck until its first train leaves, even if its
  booking's other runs have left. That truck makes every leg, and the run keeps its trailers and
  dollies, including any empties.
- These are judged in order: an unknown run (404), one that has left (409 `already_left`), a code
  that's unknown, retired or not a truck's (400 `not_a_truck`), the truck that it already has (200),
  and one that isn't spare where and when the run begins (409 `not_spare`). None changes anything.
- Any text that's no truck's code gets `not_a_truck`, even `k2`. A body with no text for `truck` gets
  400 before the run is looked at.
- The chosen truck makes all the old one's later runs, as a stand-in would. That includes one whose
  truck a clerk had chosen, and the answer doesn't list them.
- The old truck is spare from the end of its trip before that run. Nothing is planned again, so a
  train keeps its wait and a run its drive back. Rules 10 and 11 are about making a booking.
- A choice isn't remembered. A cancellation or a repair may replace that truck like any other.

**Roads and equipment**
- A road goes both ways, and two depots have at most one between them. Its limit is in trailers.
- A road can't be closed, or have its limit lowered, while that would break a train that has yet to
  drive it. A new time or a higher limit doesn't rearrange what's booked.
- A load that has left can't be rerouted, so such a change ahead of it is refused until it has set
  out on that road.
- A newly entered piece counts as having always been at its depot.
- A piece can be retired once its trips are over. Its code can be used again only if it never moved.

**Staff**
- A driver may set out on one run at the moment that another ends, and can be changed until the run
  is over. Dismissing a driver leaves their unfinished runs with none.
- A fleet manager chooses a clerk's or a driver's first password, and any that replaces a forgotten
  one, and so knows it until they change it. Their name, id, role and runs stay.
- Setting a password gets 400 if hiring would refuse it, then 404 for an unknown or dismissed id,
  and then 403 for a fleet manager's id, even the caller's own.
- A fleet manager can dismiss only the fleet managers who were added before them. Any who were saved
  before the service recorded that order come first, by the clock's time when each was added.
- A dismissed fleet manager's login gets 401, and a dismissed clerk's or driver's gets 403. Their
  names can't be used again.

**Sizes**
- A code has 1 to 20 capital letters, digits or dashes. A load has up to 20 trailers, and departs
  within ten years. A road allows 1 to 10 trailers, and takes up to a week.
- There may be 5,000 roads and 10,000 pieces, counting retired ones.
- A booking of tens of thousands of legs, or one that searches thousands of busy roads for dollies
  at several depots, runs out of time, gets 422 and changes nothing. So does a cancellation that
  strands some 15,000 long trains or more short ones. Cancel such a chain in parts, from its end.
- One stand-in or chosen truck can take over about 150,000 legs in long runs, 100,000 runs of one leg,
  or 30,000 with the longest trains. Stand-ins can make up about 50,000 whole short trains, or 10,000
  long ones. That's with drivers or without. Much more gets 422 or 413, and changes nothing.
- On a schedule where most bookings hang on one another, a cancellation or a repair takes up to about
  a second with 4,000 bookings ahead, and four with 7,000. With 15,000 it may get 422.
- Other writes wait for a long cancellation, repair or choice of truck, or for a new limit on a road
  with many trains ahead. Each can take up to ten seconds.
