// Rooms for the tests to dance in.
import ./room
import ./wayfinding

pub const usual_ways = wayfinding.through(room.usual)
