// One piece of equipment.
import json { Json }

pub type Kind = truck | trailer | dolly
pub Kind is Json

// `first_depot` is where it stood when it was entered. Its trips say where it is after that.
pub data Piece {
  kind: Kind,
  first_depot: Text,
  is_retired: Bool = false,
  is_in_service: Bool = true,
}

pub fn Piece.can_be_spare(self) -> Bool { @is_in_service and not @is_retired }
