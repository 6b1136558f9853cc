// The hotel's kinds of room. Contracts and rooming lists name them by code.
import error
import json { Json }
import sql { Row }
import server/db { Page, Tx }
import server/http { Created }
import server/owned
import server/row_ids { Id }
import server/verbs { Verbs }
import ./access { Manager, RoomTypes, User }
import ./inputs { NoQuery }

pub fn add_routes(edit router: access.Router) {
  router.change("POST /room-types", add_room_type)
  router.query("GET /room-types", list_room_types)
}

pub type Code = Text where 1 <= it.size <= 32
type Name = Text where 1 <= it.char_count() <= 100

// A better room has a higher rank.
type Rank = Int where 0 <= it <= 1_000_000

data NewRoomType is Json { code: Code, name: Name, rank: Rank }
pub data RoomType is Json, Row { code: Id<RoomTypes>, name: Text, rank: Int }

fn add_room_type(manager: Manager, edit tx: Tx, new: NewRoomType, _: NoQuery) -> Created<RoomType> {
  room_types = manager.writing(edit tx).room_types()
  added = tx.execute_one<RoomType>("""
    insert into {room_types} (code, name, rank)
    values ({new.code}, {new.name}, {new.rank})
    on conflict (code) do nothing returning *
    """)

  Created(added else fail error.conflict("another room type has that code", code: "code_taken"))
}

fn list_room_types(_: User, edit tx: Tx, paging: owned.Wanted<500>) -> Page<RoomType> {
  tx.page<RoomType>(access.room_types(), "rank, code", paging.page())
}

// Finds the room type that a request names, or fails with 400.
pub fn find(edit tx: Tx, code: Str) -> RoomType {
  tx.one<RoomType>("select * from {access.room_types()} where code = {code}")
    else fail error.bad_request("no room type has that code", code: "unknown_room_type")
}
