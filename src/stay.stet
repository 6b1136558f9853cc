// What was booked for one room, what became of it, and which room nights that comes to.
// Nothing here touches the database.
import json { Json }
import sql { Row }
import time { Date }

pub type Status = expected | canceled
pub Status is Json
pub Status is Row

pub data Stay { room_type: Text, arrival: Date, departure: Date, status: Status = :expected }
  where arrival < departure

pub Stay is Json
pub Stay is Row

pub data RoomNight { night: Date, room_type: Text }
pub RoomNight is Row

fn Stay.takes(self, night: Date) -> Bool { @status == :expected and @arrival <= night < @departure }

// Returns each night for which the stay takes a room, with the type that it counts against.
pub fn Stay.room_nights(self) -> List<RoomNight> {
  @arrival.through(@departure)
    .filter(night => @takes(night))
    .map(night => RoomNight { night, room_type: @room_type })
}
