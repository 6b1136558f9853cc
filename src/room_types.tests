import keys { KeyChecks }
import server/scenarios { anonymous }
import ./scenes { manager, post_room_type, refusal, test_keys, with_server }

with scenarios
with Keys, KeyChecks = test_keys()

test "room types are listed from the plainest, and each has its own code" {
  with_server(() => {
    expect post_room_type("SUITE", 3).status() == 201
    expect post_room_type("STD", 1).status() == 201
    expect refusal(post_room_type("STD", 2)) == "409 code_taken"

    listed = manager().get("/room-types")
    expect listed.int_at("items.size") == 2 and listed.text_at("items.0.code") == "STD"
    expect anonymous().get("/room-types").status() == 401
  })
}
