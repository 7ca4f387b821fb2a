# Reviews

## 2027-01-07, at 36493a3

Two bugs, both of running out of time. No wrong schedule, lost data, panic or way past a role was found.

**Tried,** over HTTP on the built server:
- About 170,000 random bookings, cancellations, repairs, choices of truck and road changes, on 2 to 7
  depots with loads of up to 20 trailers. Most ran by the real clock on short roads, so trains left
  and arrived meanwhile. A separate checker looked at joins, dollies, limits, deliveries, coupling
  lists, past legs, `stranded`, `changed`, and that refusals change nothing. It didn't judge whether
  a refused or stranded load could have gone.
- A stranger and each role, repeated keys, odd names, dates and cursors, and eight callers at once
  with a kill and a restart while they were busy.
- Fleets of 40 to 2,000 trucks with thousands of bookings, up to 10,000 pieces and about 4,500 roads.

Codes with K are trucks, T trailers and D dollies.

### Bugs

**1. With three months of ordinary bookings, most early loads can't be canceled, and a broken truck
can't be taken out of service.**

*Input.* Depots P0 to P9 are in a line. Each road takes 240 minutes, and from P0 their limits are
3, 3, 2, 3, 3, 2, 3, 3, 2. Enter K0 to K99, T0 to T249 and D0 to D149, each at the depot of its last
digit. Ask for a load every half hour for 90 days, and ignore those that are refused:

    r = random.Random(1)  # Python
    for i in range(4320):
        a, b = r.sample(range(10), 2)
        book(f"P{a}", f"P{b}", trailers=r.randint(1, 3), departs=start + timedelta(minutes=30 * i))

With `start` at 2028-01-01T00:00Z, that makes 3,697 bookings, with 15,009 legs in all. Send `{}` to
`POST /bookings/:id/cancel` for each of the first ten, and to `POST /equipment/:code/out-of-service`
for K0, K1 and T0.

*Right answer.* 200, or 409 with the stranded bookings. SPEC.md says that canceling names them all.
NOTES.md only lets it run out of time at some 15,000 stranded long trains, or stand-ins for 200,000
legs of one piece or 10,000 whole long trains. No train here has more than three trailers.

*What it did.* The 4th and the 6th to 10th cancellations, and all three repairs, got 422 `over_cpu`
after 10 s, on an idle machine with 4 cores. They named nothing, and K0 stayed in service. Canceling
the first booking took 9 s to strand just 2 and change 858, and another write waited 8 s behind it.

With a load every 15 minutes (3,390 bookings over 45 days), all 13 requests got 422. So did naming
every booking in `also_cancel`. Even one month of the half-hourly loads takes up to 3 s a request.

**2. A stand-in or a chosen truck runs out of time far sooner than NOTES.md says, if the runs have
one driver.** This is minor, since few drivers would have so many runs.

*Input.* Road A–B takes 240 minutes, and K1, K2 and T1 are at A. Book 14,000 loads of one trailer,
there and back in turn, six hours apart. Give every run the same driver. Choose K2 for the first
run, or take K1 out of service.

*Right answer.* 200, since NOTES.md puts the limit at about 200,000 legs.

*What it did.* Both got 422 `over_cpu` after 10 s. With no driver, the choice takes 0.6 s. With the
driver, 3,650 runs take 0.9 s, and 7,000 take 3.3 s.

### For the owner to decide

Each of these was seen, and follows NOTES.md, but could hurt a user. Roads A–B and B–C take 600
minutes and allow 3 trailers, unless it says otherwise.

1. **A broken truck that a load under way is counting on keeps getting new work.** B–C allows 1.
   K1, T1, T2 and D1 are at A, and K2 is at B. A double from A to C has just left. Taking K2 out of
   service gets 409 `would_strand_under_way`, though it's still in the yard, and the load can't be
   canceled. Of two new loads from C, one then gets K2.
2. **One clerk's choice of truck undoes another's, with no warning.** K1, K2 and T1 are at A, and K3
   is at B. X goes from A to B, and Y on to C. Choose K3 for Y, and then K1. Choosing K2 for X now
   gives Y K2 too, and the answer shows only X's run. This is the open question in NOTES.md.
3. **A lower limit can't be entered ahead of a load that has left.** While a double from A to C is on
   A–B, lowering B–C to 1 gets 409, and new doubles are still booked on it. Closing it is refused too.
4. **A slower road leaves connections that can't be made.** K1 goes from A to B at hour 0, and on to
   C at hour 10. Changing A–B to 900 minutes gets 200, and names neither booking.
5. **Nothing checks where a driver is.** One can be given a run from A at hour 20, just as their last
   ends at C.
6. **A coupling list can change without being in `changed`.** X's run pulls an empty for Y. Canceling
   Y takes it off, and `changed` is empty, so the clerk has no cue to tell X's driver.
7. **Some loads are refused that the fleet could carry.** Both roads take an hour and allow 1, with T1
   at A and T2 at B. Light trucks go from B to C at hours 0 and 5, and from A to B at hour 2. Two
   trailers from C at hour 10 get `no_equipment`, though both could have been fetched.

The owner has already accepted the rules behind 3 and 7.

## 2027-01-07, at 653889c

A second look, where the review above didn't go. Two more bugs: bookings are canceled that could have
gone, and a coupling list can leave out a change of order. The two above weren't tried again.

**Tried,** over HTTP on the built server:
- About 104,000 cancellations and repairs on 10,800 random schedules, with no train yet left. For each
  of the 32,800 refusals, a separate replay in order of time asked whether a named booking could have
  gone along with all the kept ones. It found one in 97 schedules. Only five were worked by hand, and
  bug 1 is drawn from two. No refusal named a booking that didn't hang on the loss.
- Data saved by the builds at 673d005, 0f08807 and e9bc5d1, and then booking, canceling and replacing
  fleet managers on it. Nothing was lost, and the managers kept their order.
- Each data file cut short, changed by a bit, emptied or removed, a linked folder, and a second server
  on the same folder. It either had all the data or refused to start.
- Paging through ties and through 200 runs of 390 legs, fractions of a second in `departs`, and
  dismissing a driver who has 7,000 runs.

Codes are as above. Each case begins with no data, and roads take 60 minutes and allow 3 trailers
unless it says otherwise. "X (A→B, hour 5, 2)" is a load of 2 trailers. The order of steps matters.

### Bugs

**1. A cancellation or a repair names bookings that spares could have saved, and won't go ahead
without canceling them.** Rule 5 says that it names those that it would strand "and no other".

*Input, a cancellation.* There's a road A–B. K1, K2 and T1 are at A, and T2 is at B. Book these, and
then cancel X:

| Load | Way | Hour | Trailers | Its train once all are booked |
|-|-|-|-|-|
| X | A→B | 0 | 1 | K1, T1 |
| L | A→B | 1 | 0 | K2 |
| Z | B→A | 2 | 1 | K2, T1 |
| Y | B→A | 1 | 1 | K1, T2 |
| M | A→B | 4 | 0 | K2, and T2 empty for W |
| V | A→B | 10 | 1 | K1, T1 |
| W | B→A | 6 | 1 | K2, T2 |

*Right answer.* Only Y is stranded, for want of a truck. T2 then stays at B and can't make its next
trip, so NOTES.md counts it as spare, and gives it to Z, which was booked before W. T1 goes empty on M
for W. The service does just this if W is booked after the cancellation.

*What it did.* 409 `would_strand`, naming Y, Z and M. Sending those back canceled all three.

*Input, a repair.* There are roads A–B and B–C.
1. Enter K1, T1, T2 and D1 at A, and K2 at B. Book P (A→C, hour 0, 1) and X (B→A, hour 5, 1).
2. Enter T3 at B, and book Y (C→B, hour 5, 2). P now pulls T2 for X, and then T3 for Y, both on D1.
3. Enter T4 and D2 at C, and T5 and D3 at A. Book Z (A→B, hour 10, 2), which gets T2 and T5.
4. Take T2 out of service.

*Right answer.* 200, with nothing stranded. A has no spare trailer, so P goes without its empties. T3
stays at B and stands in for T2, for X and then Z. Y gets the spares T4 and D2. The service carries
all four loads in this way if T5, D3 and Z are added after the repair.

*What it did.* 409 `would_strand`, naming Z. Sending that back canceled Z, and gave its T5 to X. T4
and D2 stayed idle.

**2. A train's trailers can change places with nothing to drop or pick up.** This is minor, since the
right pieces go, and `train` shows the order.

*Input.* Road A–B allows 2. K1 and T3 are at B, and T1, T2 and D1 are at A. Book W (B→A, hour 0, 1)
and X (A→B, hour 1, 3). Enter K2 at A, and book Y (A→B, hour 5, 2). Get X's run.

*Right answer.* By rule 6, picking up and dropping as told gives each leg's train, which README.md
lists from front to back. So the order stays, or else the list says to uncouple.

*What it did.* The first leg's train is K1, T3, D1, T1, with an empty `drop`. The second's is K1, T1,
D1, T3, with an empty `pick_up`. This came up in 20 of the random schedules. A stand-in can cause it too.

### For the owner to decide

Each of these was seen, and can be read as following NOTES.md.

1. **An empty that isn't needed can take the spare from a paying load.** Roads are A–B and B–C. K1,
   T1, T2 and D1 are at A, and K2 is at B. Book L (B→C, hour 2, 0), X (A→B, hour 0, 2), Y (C→B, hour
   5, 1) and Z (B→A, hour 5, 1). Enter K3 and T3 at B, and T4 at C. Canceling X strands Z, because T3
   is hauled empty to C for Y, though T4 stands idle there.
2. **One more truck can get a load refused.** A–B allows 2. K1, K2, T1 to T4 and D1 are at A, and T5
   and T6 are at B. Four trailers from A get `no_equipment`, for a dolly. With K2 retired they're
   booked, since K1 then drives back and brings D1.
3. **A new piece counts as having always been at its depot.** A–B allows 1, and K1 has left with T1,
   the first of two trailers. Taking the waiting T2 out of service gets 409. Enter T3 at A, and it
   gets 200, though NOTES.md asks for a spare that was there by the load's `departs`.
