// The fleet.
import server/store
import ./piece { Piece }

// Every booking looks up where each piece will be, so this quota keeps booking quick.
pub const max_pieces = 10_000

pub data Schedule {
  pieces: store.Table<Text, Piece> = store.Table(),  // by code
}

pub Schedule is store.Tables
