// A truck and what it pulls along one road.
import server/store
import ./network { Limit }
import ./piece { Kind }

// A loaded trailer belongs to its run's own booking. An empty one names the booking that it's being
// fetched for.
pub type Cargo = loaded | empty(Text)

pub data Trailer { code: Text, cargo: Cargo }

// The trailers go from front to back, and `dollies[i]` is in front of `trailers[i + 1]`.
pub type Train {
  pub readonly truck: Text,
  pub readonly trailers: List<Trailer> = [],
  pub readonly dollies: List<Text> = [],
  pub readonly limit: Limit,  // the limit of its road
}
  // There's one dolly for every trailer after the first.
  claim @dollies.size == max(@trailers.size - 1, 0)
  claim @trailers.size <= @limit

pub Train is store.Row
pub Train is Equal

pub fn Train.new(truck: Str, trailers: [Trailer], dollies: [Text], limit: Limit) -> Train {
  proved require dollies.size == max(trailers.size - 1, 0)
  proved require trailers.size <= limit
  claim result.truck == truck and result.limit == limit
  claim result.trailers == trailers and result.dollies == dollies

  Train { truck, trailers, dollies, limit }
}

pub data Coupling { piece: Text, kind: Kind, cargo: Cargo? = none }

// Every piece of the train, from front to back.
pub fn Train.couplings(self) -> List<Coupling> {
  claim result.size == 1 + @trailers.size + @dollies.size
  claim result[0].piece == @truck and result[0].kind == :truck
  claim every i in 0..@trailers.size {
    result[2 * i + 1].piece == @trailers[i].code and result[2 * i + 1].kind == :trailer
  }

  claim every i in 0..@dollies.size {
    result[2 * i + 2].piece == @dollies[i] and result[2 * i + 2].kind == :dolly
  }

  List.filled_by(1 + @trailers.size + @dollies.size, position => @coupling_at(position))
}

fn Train.coupling_at(self, position: Size) -> Coupling {
  require position <= @trailers.size + @dollies.size

  if position == 0 { return Coupling { piece: @truck, kind: :truck } }
  if position % 2 == 0 {
    return Coupling { piece: @dollies[position / 2 - 1], kind: :dolly }
  }

  trailer = @trailers[position / 2]
  Coupling { piece: trailer.code, kind: :trailer, cargo: trailer.cargo }
}

pub spec fn Train.has(self, piece: Text) -> Bool {
  @truck == piece or @trailers.any(trailer => trailer.code == piece) or @dollies.has(piece)
}

pub fn Train.pieces(self) -> List<Text> {
  claim every piece: Text { result.has(piece) == @has(piece) }

  @couplings().map(coupling => coupling.piece)
}

// Its trailers and dollies, from front to back.
pub fn Train.towed(self) -> List<Text> { @pieces()[1..] }

// The pieces that its booking can't go without: the truck, the loaded trailers and their dollies.
pub fn Train.own_pieces(self) -> List<Text> {
  var pieces: List<Text> = [@truck]
  for i, trailer in @trailers {
    if trailer.cargo != :loaded { continue }
    if i > 0 { pieces.push(@dollies[i - 1]) }
    pieces.push(trailer.code)
  }

  pieces
}

pub fn Train.is_loaded(self) -> Bool { @trailers.any(trailer => trailer.cargo == :loaded) }

pub fn Train.has_loaded(self, code: Str) -> Bool {
  @trailers.any(trailer => trailer.code == code and trailer.cargo == :loaded)
}

// Where more trailers would go.
pub type Room = behind_trailer | one_behind_truck | two_behind_truck

pub fn Train.room(self) -> Room? {
  if @trailers.size == @limit { return none }
  if not @trailers.is_empty() { return :behind_trailer }
  if @limit == 1 { :one_behind_truck } else { :two_behind_truck }
}

// The only booking that may add empty trailers, or none if any may. Nothing goes behind another
// booking's empty first trailer, since that could be taken off again and leave a dolly too many.
pub fn Train.room_kept_for(self) -> Text? {
  if @trailers.first()?.cargo is some(:empty(booking_id)) { booking_id } else { none }
}

pub fn Train.add_empty(edit self, trailer: Text, dolly: Text?, booking_id: Text) {
  require @trailers.size < @limit, (dolly is none) == @trailers.is_empty()
  require (@room_kept_for() else booking_id) == booking_id
  claim @truck == old @truck and @limit == old @limit
  claim @trailers == old @trailers + [Trailer { code: trailer, cargo: :empty(booking_id) }]

  @trailers.push(Trailer { code: trailer, cargo: :empty(booking_id) })
  if dolly is some(code) { @dollies.push(code) }
}

// The empty trailer that this piece is, or that it's the dolly of.
pub fn Train.empty_trailer_with(self, piece: Str) -> Trailer? {
  for i, trailer in @trailers {
    is_with = trailer.code == piece or (i > 0 and @dollies[i - 1] == piece)
    if is_with and trailer.cargo is :empty(_) { return trailer }
  }

  none
}

// The booking that this piece is being fetched for, or none if it's one of the train's own.
pub fn Train.fetched_for(self, piece: Str) -> Text? {
  if @empty_trailer_with(piece)?.cargo is some(:empty(booking_id)) { booking_id } else { none }
}

// The train without these trailers. Each of the others keeps its dolly, unless it's now the first.
pub fn Train.without(self, codes: [Text]) -> Train {
  claim result.truck == @truck and result.limit == @limit
  claim result.trailers == @trailers.filter(trailer => not codes.has(trailer.code))

  var trailers = List<Trailer>(), dollies = List<Text>()
  for i, trailer in @trailers {
    if codes.has(trailer.code) { continue }
    if not trailers.is_empty() { dollies.push(@dollies[i - 1]) }
    trailers.push(trailer)
  }

  Train { truck: @truck, trailers, dollies, limit: @limit }
}

pub fn Train.pulls_same_as(self, other: Train) -> Bool {
  @trailers == other.trailers and @dollies == other.dollies
}

// Whether the two differ in nothing but their pieces' codes.
pub spec fn Train.has_same_loads(self, other: Train) -> Bool {
  @limit == other.limit
    and @trailers.size == other.trailers.size
    and every i in 0..@trailers.size { @trailers[i].cargo == other.trailers[i].cargo }
}

// The same train, with each piece that's a key of `codes` replaced by its value.
pub fn Train.with_codes(self, codes: Map<Text, Text>) -> Train {
  claim result.has_same_loads(self)

  Train {
    truck: codes.get(@truck) else @truck,
    trailers: @trailers.map(it => Trailer { ..it, code: codes.get(it.code) else it.code }),
    dollies: @dollies.map(code => codes.get(code) else code),
    limit: @limit,
  }
}

// The same train under a road's new limit, or none if it's too long for that.
pub fn Train.with_limit(self, limit: Limit) -> Train? {
  claim (result is none) == (@trailers.size > limit)
  claim if result is some(train) { identical(train, Train { ..self, limit }) }

  if @trailers.size > limit { none } else { Train { ..self, limit } }
}
