// Divides a route at the depots where a load's trains have to be made up again.
import ./network { Hop }

// Roads that follow one another, on which the same train can be driven.
pub type Stretch { pub readonly hops: List<Hop>, pub readonly train_size: Size }
  claim @hops.size > 0
  claim every hop in @hops { @train_size <= hop.road.max_trailers }

pub fn Stretch.from(self) -> Str { @hops[0].from }
pub fn Stretch.to(self) -> Str { @hops[@hops.size - 1].to }
pub fn Stretch.duration(self) -> Duration { 1m * @hops.sum(hop => hop.road.minutes) }

// The same roads, driven the other way.
pub fn Stretch.reversed(self) -> Stretch {
  hops = @hops.reversed().map(hop => Hop { from: hop.to, to: hop.from, road: hop.road })
  Stretch { hops, train_size: @train_size }
}

pub fn divide(route: [Hop], trailers: Size) -> List<Stretch> {
  claim result.flat_map(stretch => stretch.hops) == route

  // Each train is as long as its road allows, or else has the whole load.
  claim every stretch in result {
    every hop in stretch.hops { stretch.train_size == min(hop.road.max_trailers, trailers) }
  }

  var stretches = List<Stretch>()
  for at, hop in route {
    invariant stretches.flat_map(stretch => stretch.hops) == route[..at]

    train_size = min(hop.road.max_trailers, trailers)
    var hops = List<Hop>()
    if stretches.last()?.train_size == train_size {
      hops = stretches.remove(stretches.size - 1).hops
    }

    hops.push(hop)
    stretches.push(Stretch { hops, train_size })
  }

  stretches
}
