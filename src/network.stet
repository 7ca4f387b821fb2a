// The depots, the roads between them, and the way from one depot to another.
import error
import graph
import server/store

pub type DepotName = Text
  where not it.is_blank() and it.char_count() <= 100, "must have 1 to 100 characters"

pub type Minutes = Int where 1 <= it <= 10_080

// The longest combination that a road allows, in trailers.
pub type Limit = Int where 1 <= it <= 10

pub data Depot { name: DepotName }
pub data Road { minutes: Minutes, max_trailers: Limit }

// Every booking searches the roads, so this quota keeps booking quick.
pub const max_roads = 5_000

pub data Network {
  depots: store.Table<Text, Depot> = store.Table(),
  roads: store.Table<(Text, Text), Road> = store.Table(),  // by `road_key`
}

pub Network is store.Tables

// A road goes both ways, so it has one key whichever end is named first.
pub fn road_key(one_end: Str, other_end: Str) -> (Text, Text) {
  if one_end <= other_end { (one_end, other_end) } else { (other_end, one_end) }
}

pub fn Network.check_depot(self, code: Str) {
  if not @depots.has(code) { fail error.not_found("there's no such depot") }
}

pub fn Network.is_unchanged(self, before: Network) -> Bool {
  @depots.all_changes(before.depots, (_, _, _) => false)
    and @roads.all_changes(before.roads, (_, _, _) => false)
}

// One road, driven in one direction.
pub data Hop { from: Text, to: Text, road: Road }

pub fn Hop.duration(self) -> Duration { 1m * @road.minutes }

// Returns the route with the least driving time, or none if no roads join the two depots.
pub fn Network.quickest_route(self, from: Str, to: Str) -> List<Hop>? {
  roads = @roads.all().to_list()
  var nodes = Map<Text, Int>(), edges = List<(Int, Int)>(), costs = List<u32>()
  for ((one_end, other_end), road) in roads {
    edges.push((node_of(edit nodes, one_end), node_of(edit nodes, other_end)))
    costs.push(u32(road.minutes))
  }

  map = graph.Network.undirected(nodes.size, edges) else panic("each end of a road has a node")
  path = try map.shortest_path(try nodes.get(from), try nodes.get(to), costs)
  depots = nodes.keys()
  List.filled_by(path.edges.size, i => Hop {
    from: depots[path.nodes[i]],
    to: depots[path.nodes[i + 1]],
    road: roads[path.edges[i]].1,
  })
}

// Numbers the depots in the order that they're first seen.
fn node_of(edit nodes: Map<Text, Int>, depot: Str) -> Int {
  next = nodes.size
  nodes.get_or_insert(depot, next)
}
