// Drives every run as its driver would, knowing only what the coupling lists say.
import ./replay { trips_of }
import ./state { State }
import ./views { LegView }

// What a driver does at one end of a leg. At one moment, arrivals sort before departures.
pub data Step is Ordered {
  at: Moment,
  is_leaving: Bool,
  truck: Text,
  depot: Text,
  pieces: List<Text>,
  train: List<Text>,
}

pub fn steps_of(state: State) -> List<Step> {
  var steps = List<Step>()
  for run_id in state.schedule.runs.all().keys() {
    run = views.run(state.schedule, run_id)
    for leg in run.legs {
      train = leg.train.map(coupling => coupling.code)
      steps.push(Step {
        at: leg.departs,
        is_leaving: true,
        truck: run.truck,
        depot: leg.from,
        pieces: leg.pick_up,
        train,
      })

      steps.push(Step {
        at: leg.arrives,
        is_leaving: false,
        truck: run.truck,
        depot: leg.to,
        pieces: leg.drop,
        train,
      })
    }
  }

  steps.sorted()
}

// Each piece that's picked up is standing in that yard, and each truck leaves with just its train.
// The pieces that it still has on are in the order that they came in.
pub fn drive(state: State, steps: [Step]) {
  var in_yard =
    Map.of(state.schedule.pieces.all().to_list(), ((code, piece)) => (code, piece.first_depot))
  var towed_by = Map<Text, List<Text>>()
  for step in steps {
    edit towed = towed_by.get_or_insert(step.truck, [])
    for piece in step.pieces {
      if step.is_leaving {
        expect in_yard.swap_remove(piece) == step.depot and step.train[1..].has(piece)
      } else {
        expect towed.has(piece)
        towed.retain(it => it != piece)
        in_yard[piece] = step.depot
      }
    }

    if step.is_leaving {
      expect towed == step.train[1..].filter(piece => not step.pieces.has(piece))
      towed = step.train[1..]
    }
  }

  expect towed_by.all((_, towed) => towed.is_empty())
  expect steps.filter(step => step.is_leaving).map(step => step.train)
    == trips_of(state).map(trip => trip.users().map(((piece, _)) => piece))
}
