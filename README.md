# Road Train Trailer Bookings

This HTTP service books trucks, trailers and dollies for one-way freight, and follows where each will
be left for its next job. A fleet manager enters the depots, the roads and the equipment. Clerks book
and cancel loads, and drivers get lists of what to couple and uncouple.

## What it does

A road *train* is a truck that pulls several trailers. Each trailer after the first rests on a *dolly*,
which is a wheeled coupling. Trucks, trailers and dollies are all called *pieces*, and each road has a
*limit* on how many trailers a train may have.

A *booking* is one load, which is a number of full trailers to take from one depot to another. The
service picks the route, and makes up trains from pieces that will be at the depot. A *run* is all that
one truck does for a booking, and a *leg* is one train on one road. Where the limit shrinks, a train
drops some trailers, and a truck takes them on separately. A run's *coupling list* tells its driver what
to pick up before each leg, and what to drop after it.

A piece is *spare* once it has made all its booked trips, if it's in service. If a depot will have too
few spare trailers or dollies for a load, the service adds empty trailers, or *empties*, to other runs
that are going there.

Later bookings count on the pieces that earlier ones bring. So their trains may lack a piece when a clerk
cancels a booking, or when the fleet manager takes a piece out of service, which is called a *repair*. A
spare at that depot then *stands in*, and makes the missing piece's later trips too. A booking is
*stranded* if one of its own trains would lack a piece that no spare can stand in for. The service then
refuses the request, and names the stranded bookings. If the caller sends those names back, it goes
ahead and cancels them too.

[NOTES.md](NOTES.md) has the rules that must always hold, and the finer points.

## Booking and canceling a load

Build the server, and start it with a name and a password for the fleet manager's account.

    stet build
    MANAGER_NAME=meg MANAGER_PASSWORD='a long password' tmp/main

It listens on `HOST` and `PORT` (127.0.0.1:8080), and saves its data in the folder `DATA` (data). While
it has no other data, run this in another shell. It needs bash, curl and Python.

    url=127.0.0.1:8080
    show() { python3 -c "import json, sys; it = json.load(sys.stdin); print($1, sep='\n')"; }
    token=$(curl -s $url/login --json '{"name":"meg","password":"a long password"}' | show 'it["token"]')
    api() { curl -s -X $1 $url$2 -H "Authorization: Bearer $token" ${3:+--json} ${3:+"$3"}; }

    # Enter three depots, two roads, and the pieces for one train of two trailers.
    {
      api PUT /depots/ASP '{"name":"Alice Springs"}'
      api PUT /depots/PUG '{"name":"Port Augusta"}'
      api PUT /depots/ADL '{"name":"Adelaide"}'
      api PUT /roads/ASP/PUG '{"minutes":840,"max_trailers":2}'
      api PUT /roads/PUG/ADL '{"minutes":240,"max_trailers":1}'
      api POST /equipment '{"code":"K1","kind":"truck","depot":"ASP"}'
      api POST /equipment '{"code":"T1","kind":"trailer","depot":"ASP"}'
      api POST /equipment '{"code":"T2","kind":"trailer","depot":"ASP"}'
      api POST /equipment '{"code":"D1","kind":"dolly","depot":"ASP"}'
    } > /dev/null

    # Book two trailers to Adelaide, and print the run's coupling list.
    run=$(api POST /bookings '{"customer":"Red Centre Beef","from":"ASP","to":"ADL",
      "departs":"2032-03-01T06:00:00+09:30","trailers":2}' | show 'it["runs"][0]')
    api GET /runs/$run |
      show '*("{from} to {to}: pick up {pick_up}, drop {drop}".format(**leg) for leg in it["legs"])'

    # Book a load back with the same truck, and try to cancel the first.
    back=$(api POST /bookings '{"customer":"Outback Stores","from":"ADL","to":"ASP",
      "departs":"2032-03-04T06:00:00+09:30","trailers":1}' | show 'it["id"]')
    api POST /runs/$run/cancel '{}' | show 'it["error"] + ": " + it["bookings"][0]["customer"]'

    # Agree to cancel both, and print what became of the load back.
    api POST /runs/$run/cancel '{"also_cancel":["'$back'"]}' > /dev/null
    api GET /bookings/$back | show 'it["status"]'

It prints these lines.

    ASP to PUG: pick up ['T1', 'D1', 'T2'], drop ['D1', 'T2']
    PUG to ADL: pick up [], drop ['T1']
    ADL to PUG: pick up [], drop []
    PUG to ADL: pick up ['T2'], drop ['T2']
    would_strand: Outback Stores
    canceled

The last road allows only one trailer, so the truck drops T2 at Port Augusta and comes back for it. The
first cancellation is refused, since Outback Stores would have no truck or trailer in Adelaide.

## Routes

Each role may also do what the roles above it in this table may.

| Who | Route | Body, or what it gives |
|-|-|-|
| Anyone | `POST /login` | `name`, `password` |
| | `GET /healthz` | |
| Driver | `POST /logout`, `POST /password` | `old_password`, `new_password` for the second |
| | `GET /my/runs` | Their unfinished runs, with coupling lists |
| | `GET /runs/:id` | Each leg's `pick_up`, `train` from front to back, and `drop`. A driver sees only their own |
| Clerk | `POST /bookings` | `customer`, `from`, `to`, `departs`, `trailers` |
| | `GET /bookings`, `GET /bookings/:id` | In order of departure, from `?since=` on. `empties_on` lists the runs that fetch for it |
| | `POST /runs/:id/cancel`, `POST /bookings/:id/cancel` | `{}`, or `also_cancel` with the stranded bookings' ids. It gives `stranded`, and in `changed` those whose runs got a stand-in |
| | `PUT /runs/:id/driver`, `DELETE /runs/:id/driver` | `driver`, an id from `GET /staff` |
| | `PUT /runs/:id/truck` | `truck`, the code of one that's spare where and when the run begins. It also takes over the old truck's later runs |
| | `GET /equipment`, `GET /equipment/:code/trips` | Where each piece will be left, whether it's `in_service`, and its trips from the last back |
| | `GET /depots`, `GET /roads`, `GET /staff` | |
| Fleet manager | `PUT /depots/:code` | `name` |
| | `PUT /roads/:from/:to`, `DELETE /roads/:from/:to` | `minutes`, `max_trailers` |
| | `POST /equipment`, `DELETE /equipment/:code` | `code`, `kind` (truck, trailer or dolly), `depot` |
| | `POST /equipment/:code/out-of-service` | `{}` or `also_cancel`. It gives `stranded` and `changed`, as canceling does |
| | `DELETE /equipment/:code/out-of-service` | Puts the piece back in service |
| | `POST /staff`, `DELETE /staff/:id` | `name`, `password`, `role` (clerk or driver) |
| | `PUT /staff/:id/password` | `password`, for a clerk or a driver. It ends all their sessions |

Lists other than the staff's take `?limit=` and `?cursor=`, and give `items` and the `next` cursor.
A refusal has an `error` code and a `message`. `no_equipment` also has the `kind`, `depot` and
`needed_at`, and one that's caused by other bookings lists them in `bookings`. A write that repeats
an `idempotency-key` header is done only once.

## What's proved and what's tested

`stet prove --thorough` checks the proofs, and `stet test --thorough --scripts` runs all the tests.

### Proved

These hold for every input, provided that the store saves and finds data correctly.

- **Trains** (src/train.stet). Every train that any code can make has one dolly for every trailer
  after the first, and no more trailers than the limit that's saved with it.
- **Drivers** (src/drivers.stet). No route can give a driver two runs whose times overlap.
- **Trips** (src/joins.stet). Every piece starts a trip where its previous trip ended, once it has
  got there, and so is never on two trains at once. This is checked on every change, next to the
  legs that changed. What's proved is that this check keeps the rule for the whole schedule.
- **Canceling and repairs** (src/cancellation.stet). One that goes ahead cancels no other booking
  unless the caller named it and it hasn't left. It lists exactly the others that it cancels. A
  refusal lists those that it would have canceled, and at least one of them is unnamed or has left.
- **Stand-ins** (src/stand_ins.stet). Putting a stand-in in a train changes only which pieces go, and
  no run's id, roads, times or driver. The cancellation or repair that called for it may still take
  empties off a kept booking's trains.
- **Choosing a truck** (src/truck_choice.stet). It cancels no booking, and changes no run's id, roads,
  times or driver. A refusal changes nothing, and nor does choosing the truck that the run has.
- **Coupling lists** (src/views.stet and src/recoupling.stet). Each leg's `train` is the saved truck
  and then every trailer in order, with a dolly between each two. Picking up and dropping as told gives
  just that train's pieces, and leaves the truck bare at the end. The pieces that are chosen to stay
  coupled between two legs are in the same order in both trains.
- **Fleet managers** (src/roles.stet). The check on dismissals lets a manager dismiss only one who
  was added earlier. The newest may dismiss any other, and nobody may dismiss the newest.

### Checked on every change

A change isn't saved if it breaks one of these rules (src/state.stet).

- Trips join up, and a booking keeps just its runs, with their roads, times and numbers of loaded
  trailers, until it's canceled. So a cancellation can't leave a stranded booking unnamed. Its own
  trailers and dollies change only with a cancellation or a repair, and then no driver does.
- A run that gets another truck without a cancellation or a repair has it on every leg, and keeps its
  driver, trailers and dollies. Choosing a truck also checks that it's the chosen one.
- A change cancels at most one booking, or takes one piece out of service, besides what that strands.
  No booking is canceled as stranded if the spares that are left could make up all its trains, either
  with all the empty trailers that can still ride or with none.
- No train gains a piece that's out of service, and one that's taken out has no trip after the job
  that it has set out on.
- Every trailer of a load gets to its destination, and does nothing else on the way.
- A train is made of different pieces of the fleet, each of the right kind, and has its road's
  limit.
- A train that has left doesn't change.
- A train is booked to leave at its load's departure time, or else just as the last of its own
  truck, loaded trailers and dollies gets to the depot.
- No truck is booked to drive back for trailers if a truck that's in service, with no more trips, is
  at their depot by the time that they leave.
- Each leg is within one of its booking's runs, and a driver never has two runs at once.
- Only the fleet manager changes depots, roads and equipment, and drivers don't change bookings.
- The saved order of fleet managers only grows at its end.

### Only tested

The proofs and checks above leave these gaps, which only tests cover.

- **Drivers.** A driver who's free can be given a run.
- **Trips.** A piece's trips are all found, and a good change passes the checks. To check deliveries,
  it's enough to look at the loads next to a changed leg.
- **Canceling and repairs.** A refusal saves nothing, and a booking can't itself be canceled once it
  has left. The reply has each stranded booking once, and none that was already canceled. A piece
  that's taken out of service stops where its job ends.
- **Stranding.** The bookings that are named are really stranded. On schedules of up to nine bookings,
  src/rescue.tests tries every other outcome, to see that none could have gone with the kept ones.
- **Choosing a truck.** The reply shows the run as it then is.
- **Coupling lists.** The list that's sent has all of a run's legs, and says which trailers are loaded.
  It drops every piece that doesn't stay coupled, and a piece is in the yard when it's to be picked up.
- **Fleet managers.** They're put in the right order, and the route obeys the check on dismissals.

These are tested against a model that replays every trip, on five depots whose roads open, close and
change (src/model.tests).

- A load takes the quickest route, and does nothing to other runs but add its empty trailers.
- A load is refused, or runs a short train, only for a piece that's missing and can't be fetched. A
  short train is only looked at if its booking fetched nothing.
- A train takes the trailers that came first, and doesn't wait for a truck while another is spare.
  Nor does a truck drive back past one that only goes on with later trailers.
- A cancellation or a repair goes ahead when it should, and takes off the right empty trailers. With
  no spare to stand in, a cancellation strands just the bookings that lack a piece.
- The right spares stand in, and `changed` lists the right bookings. The model only judges this where
  the order of its steps doesn't matter, and bookings don't hang on one another in a circle.
- A choice of truck is refused just when it should be, and takes over just the old truck's trips
  from that run on.
- Drivers can follow their coupling lists, which never change what's been done.
- The checks on trips and deliveries refuse a bad trip, and accept a good one.

Examples test the choice among pieces and runs that will do, who sees what, who may set a password,
that old passwords and sessions stop working, races and crashes.
src/cost.tests and test/busy.stet test that a booking stays quick however many others there are.
test/three_months.stet and test/one_driver.stet test that cancellations, repairs and choices of truck
are answered within three seconds, on a busy schedule and on 14,000 runs with one driver.

## The limit on saving bookings

Before a cancellation or a repair names a booking as stranded, it searches for a way to carry it along
with all the kept ones. It tries every choice of the other stranded bookings, and of which empty
trailers ride. It doesn't look for the fewest stranded bookings, since the first to be booked gets a
spare.

**The search stops at 2 million steps for one booking, or 40 million in all,** which is about half a
second. A step is about one look at a piece's trip, so the same request on the same schedule gets
the same names on any machine. None of 36,000 random schedules, the largest with 80 loads, reached
that limit. A loss that touches hundreds of bookings which all hang on one another often does.

Past the limit there's one simple rule. In the order of booking, a booking is kept if the spares that
are left will do for it alone, with all its empty trailers or with none. So one may then be named
that could have gone together with another, or with other empties left off.

## Replacing a fleet manager

If a fleet manager has left, or has forgotten their password, take these steps.

1. Start the server again with a new `MANAGER_NAME` and its `MANAGER_PASSWORD`. The name has to be
   one that no member of staff has ever had, or nobody is added and no password changes.
2. Sign in as the new manager, and find the old one's id in `GET /staff`.
3. Send `DELETE /staff/:id`. Until then, the old password and sessions still work.

A fleet manager can only dismiss an earlier one, so nobody can lock out their successor.
