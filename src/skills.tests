import server/scenarios
import ./main { play }
import ./people { invited }
import ./school {
  Room, adding_fractions, equivalents, fractions_room, multiples, multiplying, ready_made_room,
  usual,
}

// Returns why the server refuses to change a skill to this, or "" if it doesn't.
fn refusal(room: Room, id: SkillId, details: Details) -> Text {
  room.change_skill(id, _ => details) catch e { return e.message }
  ""
}

test "each mistake in a skill is explained" with scenarios {
  play(() => {
    (room, first) = (fractions_room(), usual(:multiplication, []))
    for (low, high) in [(0, 9), (5, 5), (9, 2), (2, 101)] {
      expect refusal(room, multiplying, Details { ..first, low, high }).contains("from 1 to 100")
    }

    expect refusal(room, multiplying, Details { ..first, name: "common MULTIPLES" })
      .contains("has that name")
    expect refusal(room, multiplying, Details { ..first, kind: :division })
      .contains("can't be changed")
    expect refusal(room, multiplying, usual(:multiplication, [adding_fractions])).contains("circle")
    expect refusal(room, multiplying, usual(:multiplication, [99])).contains("has been deleted")
    expect refusal(room, multiplying, Details { ..first, low: 1, high: 100 }) == ""
  })
}

test "a screen that's out of date can't overwrite or delete a skill" with scenarios {
  play(() => {
    room = fractions_room()
    seen = room.skill(multiplying)
    expect refusal(room, multiplying, Details { ..seen.details(), high: 12 }) == ""
    stale = Edit.of(seen.details(), Details { ..seen.details(), high: 5 })
    expect room.teacher.send(Server.skills.change(room.id, multiplying, stale)) fails _
    expect room.teacher.send(Server.skills.remove(room.id, Seen.of(seen))) fails _
    expect room.skill(multiplying).recipe.high == 12
  })
}

test "a deleted skill hands on its prerequisites, and stops being the focus" with scenarios {
  play(() => {
    room = fractions_room()
    room.teacher.send(Server.skills.set_focus(room.id, multiples))
    room.delete_skill(multiples)
    expect room.skill(adding_fractions).prerequisites == [equivalents, multiplying]
    expect room.teacher.send(Server.skills.list(room.id)).focus is none
    expect room.teacher.send(Server.skills.set_focus(room.id, multiples)) fails e
      and e.message == "That skill has been deleted."
  })
}

test "the ready-made set is added once, and a class has room for 30 skills" with scenarios {
  play(() => {
    room = ready_made_room()
    expect room.teacher.send(Server.skills.add_ready_made(room.id)) fails _
    for number in 11..=30 {
      _ = room.add(Details { ..usual(:addition, []), name: "Sums {number}" })
    }

    expect room.add(usual(:common_factors, [])) fails e and e.message.contains("up to 30 skills")
  })
}

test "another teacher can't see or change a class's skills" with scenarios {
  play(() => {
    (room, (tom, _)) = (fractions_room(), invited("tom", :teacher))
    expect tom.send(Server.skills.list(room.id)) fails e and e.kind is :not_found
    expect tom.send(Server.skills.add(room.id, usual(:addition, []))) fails e
      and e.kind is :not_found
  })
}
