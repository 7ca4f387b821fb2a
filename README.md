# Road Train Trailer Bookings

An HTTP service that books trucks, trailers and dollies for one-way freight runs. It makes up each
train from pieces that will be at the depot, drops trailers where a road's limit shrinks, and adds
empty trailers to other runs to get them where they're needed. Drivers get their coupling lists, and
spares stand in for the pieces that a cancellation or a repair takes away. Either one first names the
bookings that it would still strand. A clerk may choose another truck for a run.
[NOTES.md](NOTES.md) has the rules.

## Running it

    stet build
    MANAGER_NAME=meg MANAGER_PASSWORD='a long password' tmp/main

Those two settings create the fleet manager's account. It listens on `HOST` and `PORT`
(127.0.0.1:8080), and saves its data in the folder `DATA` (data). In another shell:

    url=127.0.0.1:8080
    field() { python3 -c "import json, sys; print(json.load(sys.stdin)$1)"; }
    token=$(curl -s $url/login --json '{"name":"meg","password":"a long password"}' | field '["token"]')
    api() { curl -s -X $1 $url$2 -H "Authorization: Bearer $token" ${3:+--json} ${3:+"$3"}; echo; }

    api PUT /depots/ASP '{"name":"Alice Springs"}'
    api PUT /depots/PUG '{"name":"Port Augusta"}'
    api PUT /depots/ADL '{"name":"Adelaide"}'
    api PUT /roads/ASP/PUG '{"minutes":840,"max_trailers":2}'
    api PUT /roads/PUG/ADL '{"minutes":240,"max_trailers":1}'
    api POST /equipment '{"code":"K1","kind":"truck","depot":"ASP"}'
    api POST /equipment '{"code":"T1","kind":"trailer","depot":"ASP"}'
    api POST /equipment '{"code":"T2","kind":"trailer","depot":"ASP"}'
    api POST /equipment '{"code":"D1","kind":"dolly","depot":"ASP"}'

    # A double, which drops T2 at Port Augusta and comes back for it.
    run=$(api POST /bookings '{"customer":"Red Centre Beef","from":"ASP","to":"ADL",
      "departs":"2032-03-01T06:00:00+09:30","trailers":2}' | field '["runs"][0]')
    api GET /runs/$run

    # A load back with the same truck, which canceling the first would strand.
    back=$(api POST /bookings '{"customer":"Outback Stores","from":"ADL","to":"ASP",
      "departs":"2032-03-04T06:00:00+09:30","trailers":1}' | field '["id"]')
    api POST /runs/$run/cancel '{}'
    api POST /runs/$run/cancel '{"also_cancel":["'$back'"]}'

### Replacing a fleet manager

If one has left, or has forgotten their password:

1. Start the server again with a new `MANAGER_NAME` and its `MANAGER_PASSWORD`. The name has to be
   one that no member of staff has ever had, or nobody is added and no password changes.
2. Sign in as the new manager, and find the old one's id in `GET /staff`.
3. Send `DELETE /staff/:id`. Until then, the old password and sessions still work.

A fleet manager can only dismiss an earlier one, so nobody can lock out their successor.

### The limit on saving bookings

Before a cancellation or a repair names a booking as stranded, it searches for a way to carry it along
with all the kept ones. It tries every choice of the other stranded bookings, and of which empty
trailers ride. It doesn't look for the fewest stranded bookings, since the first to be booked gets a
spare.

**The search stops at 2 million steps for one booking, or 40 million in all,** which is about half a
second. A step is about one look at a piece's trip, so the same request on the same schedule gets
the same names on any machine. None of 36,000 random schedules, the largest with 80 loads, reached
that limit. A loss that touches hundreds of bookings which all hang on one another often does.

Past the limit there's one simple rule. In the order of booking, a booking is kept if the spares that
are left will do for it alone, with all its empty trailers or with none. So one may then be named
that could have gone together with another, or with other empties left off.

## Routes

A *booking* is one load. A *run* is all that one truck does for it, and a *leg* is one train on one
road. Each role may also do what the roles above it in this table may.

| Who | Route | Body, or what it gives |
|-|-|-|
| Anyone | `POST /login` | `name`, `password` |
| | `GET /healthz` | |
| Driver | `POST /logout`, `POST /password` | `old_password`, `new_password` for the second |
| | `GET /my/runs` | Their unfinished runs, with coupling lists |
| | `GET /runs/:id` | Each leg's `pick_up`, `train` from front to back, and `drop`. A driver sees only their own |
| Clerk | `POST /bookings` | `customer`, `from`, `to`, `departs`, `trailers` |
| | `GET /bookings`, `GET /bookings/:id` | In order of departure, from `?since=` on. `empties_on` lists the runs that fetch for it |
| | `POST /runs/:id/cancel`, `POST /bookings/:id/cancel` | `{}`, or `also_cancel` with the stranded bookings' ids. It gives `stranded`, and in `changed` those whose runs got a stand-in |
| | `PUT /runs/:id/driver`, `DELETE /runs/:id/driver` | `driver`, an id from `GET /staff` |
| | `PUT /runs/:id/truck` | `truck`, the code of one that's spare where and when the run begins. It also takes over the old truck's later runs |
| | `GET /equipment`, `GET /equipment/:code/trips` | Where each piece will be left, whether it's `in_service`, and its trips from the last back |
| | `GET /depots`, `GET /roads`, `GET /staff` | |
| Fleet manager | `PUT /depots/:code` | `name` |
| | `PUT /roads/:from/:to`, `DELETE /roads/:from/:to` | `minutes`, `max_trailers` |
| | `POST /equipment`, `DELETE /equipment/:code` | `code`, `kind` (truck, trailer or dolly), `depot` |
| | `POST /equipment/:code/out-of-service` | `{}` or `also_cancel`. It gives `stranded` and `changed`, as canceling does |
| | `DELETE /equipment/:code/out-of-service` | Puts the piece back in service |
| | `POST /staff`, `DELETE /staff/:id` | `name`, `password`, `role` (clerk or driver) |
| | `PUT /staff/:id/password` | `password`, for a clerk or a driver. It ends all their sessions |

Lists other than the staff's take `?limit=` and `?cursor=`, and give `items` and the `next` cursor.
A refusal has an `error` code and a `message`. `no_equipment` also has the `kind`, `depot` and
`needed_at`, and one that's caused by other bookings lists them in `bookings`. A write that repeats
an `idempotency-key` header is done only once.

## What's proved and what's tested

**Proved.** The proofs assume that the store saves and finds data correctly.
- **Trains** (src/train.stet). Every train that any code can make has one dolly for every trailer
  after the first, and no more trailers than the limit that's saved with it. That this is its road's
  limit is checked on every change.
- **Drivers** (src/drivers.stet). No route can give a driver two runs at once. That a run's times
  cover its legs is checked on every change, and that a free driver is accepted is only tested.
- **Trips** (src/joins.stet). Every piece starts a trip where its previous trip ended, once it has
  got there, and so is never on two trains at once. This is checked on every change, next to the
  legs that changed, and it's proved that this keeps the rule for the whole schedule. Finding a
  piece's trips is only tested, and so is that a good change passes the check.
- **Canceling and repairs** (src/cancellation.stet). One that goes ahead cancels no other booking
  unless the caller named it and it hasn't left. It lists exactly the others that it cancels. A
  refusal lists those that it would have canceled, and at least one of them is unnamed or has left.
  - It isn't proved that those bookings are really stranded. When one goes ahead, it's checked that
    the spares that are left couldn't have saved them. For a refusal, that's only tested, and so is
    the search for other ways to save them.
  - It's only tested that a refusal saves nothing, that a booking can't itself be canceled once it
    has left, and that the reply has each stranded booking once and none that was already canceled.
- **Stand-ins** (src/stand_ins.stet). Putting a stand-in in a train changes only which pieces go, and
  no run's id, roads, times or driver. The cancellation or repair that called for it may still take
  empty trailers off a kept booking's trains. Which spares stand in, and which empties come off, is
  only tested.
- **Choosing a truck** (src/truck_choice.stet). It cancels no booking, and changes no run's id, roads,
  times or driver. A refusal changes nothing, and nor does choosing the truck that the run has. That
  the run then has the chosen truck on every leg, with the same trailers and dollies, is checked on
  every call. Which choices are refused, which later runs change trucks, and the reply are only
  tested.
- **Coupling lists** (src/views.stet). Each leg's `train` is the saved truck and then every trailer
  in order, with a dolly between each two. Picking up and dropping as told gives just that train's
  pieces, and leaves the truck bare at the end. The pieces that are chosen to stay coupled between two
  legs are in the same order in both trains. That the list drops all the others, finding a run's legs,
  saying which trailers are loaded, sending the list, and that a piece is in the yard to be picked up
  are only tested.
- **Fleet managers** (src/roles.stet). The check on dismissals lets a manager dismiss only one who
  was added earlier. The newest may dismiss any other, and nobody may dismiss the newest. Putting
  the managers in order, and that the route obeys the check, are only tested.

**Checked on every change,** which isn't saved if it breaks one of these (src/state.stet):
- Trips join up, and a booking keeps just its runs, with their roads, times and numbers of loaded
  trailers, until it's canceled. So a cancellation can't leave a stranded booking unnamed. Its own
  trailers and dollies change only with a cancellation or a repair, and then no driver does.
- A run that gets another truck without a cancellation or a repair has it on every leg, and keeps its
  driver, trailers and dollies.
- A change cancels at most one booking, or takes one piece out of service, besides what that strands.
  No booking is canceled as stranded if the spares that are left could make up all its trains, either
  with all the empty trailers that can still ride or with none.
- No train gains a piece that's out of service, and one that's taken out has no trip after its job.
  Where that job ends is only tested.
- Every trailer of a load gets to its destination, and does nothing else on the way. That it's
  enough to look at the loads next to a changed leg is only tested.
- A train is made of different pieces of the fleet, each of the right kind, and has its road's
  limit.
- A train that has left doesn't change.
- A train is booked to leave at its load's departure time, or else just as the last of its own
  truck, loaded trailers and dollies gets to the depot.
- No truck is booked to drive back for trailers if a truck that's in service, with no more trips, is
  at their depot by the time that they leave.
- Each leg is within one of its booking's runs, and a driver never has two runs at once.
- Only the fleet manager changes depots, roads and equipment, and drivers don't change bookings.
- The saved order of fleet managers only grows at its end.

**Only tested,** against a model that replays every trip, on five depots whose roads open, close and
change (src/model.tests):
- A load takes the quickest route, and does nothing to other runs but add its empty trailers.
- A load is refused, or runs a short train, only for a piece that's missing and can't be fetched. A
  short train is only looked at if its booking fetched nothing.
- A train takes the trailers that came first, and doesn't wait for a truck while another is spare.
  Nor does a truck drive back past one that only goes on with later trailers.
- A cancellation or a repair goes ahead when it should, and takes off the right empty trailers. With
  no spare to stand in, a cancellation strands just the bookings that lack a piece.
- The right spares stand in, and `changed` lists the right bookings. The model only judges this where
  the order of its steps doesn't matter, and bookings don't hang on one another in a circle.
- A choice of truck is refused just when it should be, and takes over just the old truck's trips
  from that run on.
- Drivers can follow their coupling lists, which never change what's been done.
- The checks on trips and deliveries refuse a bad trip, and accept a good one.

On schedules of up to nine bookings, src/rescue.tests tries every other outcome of each cancellation
and repair, to test that no named bookings could have gone along with the kept ones.

Examples test the choice among pieces and runs that will do, who sees what, who may set a password,
that old passwords and sessions stop working, races and crashes.
src/cost.tests and test/busy.stet test that a booking stays quick however many others there are.
test/three_months.stet and test/one_driver.stet test that cancellations, repairs and choices of truck
are answered within three seconds, on a busy schedule and on 14,000 runs with one driver.
