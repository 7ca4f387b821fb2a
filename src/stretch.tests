import ./samples { highway }

fn stretches_for(trailers: Size) -> Text {
  route = highway([4, 3, 3, 1, 2], []).network.quickest_route("A", "F") else panic("it's a line")
  divide(route, trailers)
    .map(each_one => "{each_one.from()}{each_one.to()}:{each_one.train_size}")
    .join(" ")
}

test stretches_for {
  0 => "AF:0"
  1 => "AF:1"
  2 => "AD:2 DE:1 EF:2"
  5 => "AB:4 BD:3 DE:1 EF:2"
}
