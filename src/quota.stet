// How many rows a table may hold, so that a flood can't fill the memory, and one network can't take
// all of the room.
pub data Quota { per_network: Int, in_all: Int } where 0 < per_network <= in_all
