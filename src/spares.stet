// The pieces that may stand in, by depot.
import ./piece { Kind }
import ./stand_ins { StandIns, Stay }

pub data Spare { kind: Kind, stay: Stay }

// Each yard is in order of choice: the last to arrive, and then the code that sorts first.
pub type Spares { yards: Map<(Text, Kind), List<Stay>> = Map() }

pub fn Spares.new() -> Spares { Spares {} }

fn position_in(yard: [Stay], stay: Stay) -> Size {
  yard.partition_point(
    it => it.since > stay.since or (it.since == stay.since and it.code < stay.code)
  )
}

pub fn Spares.add(edit self, spare: Spare) {
  edit yard = @yards.get_or_insert((spare.stay.depot, spare.kind), [])
  position = position_in(yard, spare.stay)
  if yard.get(position) != spare.stay { yard.insert(position, spare.stay) }
}

pub fn Spares.best(
  self,
  depot: Text,
  kind: Kind,
  needed_at: Moment,
  stand_ins: StandIns,
) -> Spare? {
  yard = try @yards.get((depot, kind))
  in_time = yard[yard.partition_point(stay => stay.since > needed_at)..]
  first = try in_time.first()
  if first.since == Moment.epoch() { return Spare { kind, stay: first } }

  // Those that have made a trip may be stand-ins, whose own codes sort in another order.
  tied = in_time[..in_time.partition_point(stay => stay.since == first.since)]
  Spare { kind, stay: try tied.min_by(stay => stand_ins.piece_in(stay)) }
}

pub fn Spares.remove(edit self, spare: Spare) {
  edit yard = @yards.get((spare.stay.depot, spare.kind)) else panic("it was added")
  _ = yard.remove(position_in(yard, spare.stay))
}
