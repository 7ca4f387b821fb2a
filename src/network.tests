fn network_of(roads: [(Str, Str, Minutes)]) -> Network {
  var network = Network {}
  for (from, to, minutes) in roads {
    network.roads.put(road_key(from, to), Road { minutes, max_trailers: 3 })
  }

  network
}

fn stops(network: Network, from: Str, to: Str) -> Text? {
  route = try network.quickest_route(from, to)
  route.map(hop => "{hop.from}>{hop.to}").join(" ")
}

test "a route is the quickest, and not the one with the fewest roads" {
  network = network_of([("A", "C", 100), ("B", "A", 40), ("B", "C", 50)])
  expect stops(network, "A", "C") == "A>B B>C"
  expect stops(network, "C", "A") == "C>B B>A"
}

test "depots that no roads join have no route" {
  network = network_of([("A", "B", 10), ("C", "D", 10)])
  expect stops(network, "A", "D") is none
  expect stops(network, "A", "E") is none
}
