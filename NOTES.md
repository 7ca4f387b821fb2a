# Notes

## Open questions about the spec

1. **What becomes of a loaded trailer that's dropped where the limit shrinks?** It's still
   delivered, under the same booking. A spare truck at that depot takes it on, or the booking's own
   truck comes back for it, whichever can leave first.
2. **Does a cancellation that would strand other bookings go ahead?** Not at once, since their
   pieces would no longer start where they ended. It's refused with their names, and goes ahead,
   taking them with it, when the clerk sends those names back.
3. **May a piece be swapped once it's booked?** No. So a piece is offered to a new booking only
   after its last booked trip, even if it stands idle before that.
4. **Is the longest combination in metres or trailers?** Trailers.

## Rules that must always hold

1. Every piece starts a trip where its previous trip ended, and not before it has got there.
2. Each train has one dolly for every trailer after the first.
3. No train is longer than its road allows.
4. Every trailer of a booked load gets to the load's destination.
5. Canceling a run names every later booking that it would strand, and no booking is canceled
   unless the clerk named it.
6. Once a train has left, its coupling list doesn't change.
7. Only the fleet manager changes depots, roads and equipment, and drivers change nothing.
