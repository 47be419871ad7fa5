// Setting, changing and deleting assignments, as the server's calls do it.
import calls { Edit }
import tasks
import server/scenarios
import ./account { signed_in }
import ./main { play }
import ./school { Room, friday, skill_a, skill_b, thursday, tuesday, two_skill_room, wait_until }
import ./classes
import ./pupils

fn listed(room: Room) -> List<AssignmentHeading> {
  room.teacher.send(Server.assignments.list(room.id))
}

test "just the pupils who are chosen get an assignment, once each" with scenarios {
  play(() => {
    room = two_skill_room()
    for name in ["Bo", "Cy", "Ann"] { room.new_pupil(name).practice(skill_a, "vv") }
    setting = Server.assignments.set(room.id, room.plan(skill_a, each(1, 50), ["Bo", "Ann", "Bo"]))
    id = each(room.teacher, signed_in("admin")).send(setting)
    expect room.counts(id) == ["Ann: Not started, 0 right of 0", "Bo: Not started, 0 right of 0"]
    expect listed(room).map(it => (it.id, it.done_count, it.pupil_count)) == [(id, 0, 2)]
  })
}

test "the assignment that's due latest is listed first, and the newest in a tie" with scenarios {
  play(() => {
    room = two_skill_room()
    _ = room.new_pupil("Ann")
    ids = [thursday, friday, tuesday, thursday].map(
      due => room.assign(skill_a, 1, ["Ann"], due: due)
    )
    expect listed(room).map(it => it.id) == [ids[1], ids[3], ids[0], ids[2]]
  })
}

test "a plan that can't be carried out is refused with its reason" with scenarios {
  play(() => {
    (room, other) = (two_skill_room(), two_skill_room("tom"))
    _ = (room.new_pupil("Ann"), other.new_pupil("Bo"))
    room.delete_skill(skill_b)
    plan = room.plan(skill_a, 3, ["Ann"])
    refusals = [
      (Plan { ..plan, pupil_ids: [] }, "Choose at least one pupil."),
      (
        Plan { ..plan, pupil_ids: plan.pupil_ids + [other.id_of("Bo")] },
        "One of those pupils isn't in this class.",
      ),
      (Plan { ..plan, skill: skill_b }, "That skill has been deleted."),
      (Plan { ..plan, due: tuesday - 15h }, "Choose a due time that's in the future."),
    ]

    for (bad, reason) in refusals {
      expect room.teacher.send(Server.assignments.set(room.id, bad)) fails e and e.message == reason
    }

    expect listed(room).is_empty()
  })
}

test "the present moment isn't in the future" {
  expect check_is_ahead(friday, now: friday) fails _
  check_is_ahead(friday + 1ms, now: friday)
}

test "a target of 0 or 51 is refused with its reason" with scenarios {
  play(() => {
    room = two_skill_room()
    _ = room.new_pupil("Ann")
    call = room.teacher.new_call(Server.assignments.set(room.id, room.plan(skill_a, 7, ["Ann"])))
    body = call.body.replace(`"target":7`, "\"target\":{each(0, 51)}")
    reply = scenarios.Call { ..call, body }.send()
    expect reply.status() == 400 and reply.body.contains("Choose a target from 1 to 50.")
    expect listed(room).is_empty()
  })
}

test "a class can have 100 assignments, even when several race for the last" with scenarios {
  set_time_limit(2m)
  play(() => {
    (room, other) = (two_skill_room(), two_skill_room("tom"))
    _ = room.new_pupil("Ann").also_in(other)
    setting = Server.assignments.set(room.id, room.plan(skill_a, 1, ["Ann"]))
    for _ in 0..99 { _ = room.teacher.send(setting) }
    statuses = tasks.map_index(3, _ => room.teacher.post_call(setting).status())
    expect statuses.sorted() == [200, 400, 400]
    expect room.teacher.send(setting) fails e
      and e.message == "A class can have up to 100 assignments."
    expect listed(room).size == 100
    _ = other.assign(skill_a, 1, ["Ann"])
  })
}

test "an assignment that's sent again is set just once, even after a crash" with scenarios {
  set_time_limit(2m)
  play(() => {
    room = two_skill_room()
    _ = room.new_pupil("Ann")
    setting = Server.assignments.set(room.id, room.plan(skill_a, 1, ["Ann"]))
    teacher = room.teacher.with_header("idempotency-key", "the-same-press-of-the-button")
    _ = simulate(() => teacher.post_call(setting))
    id = teacher.send(setting)
    expect listed(room).map(it => (it.id, it.pupil_count)) == [(id, 1)]
  })
}

test "a due time that has passed can be kept, but not moved to another that has" with scenarios {
  play(() => {
    room = two_skill_room()
    _ = (room.new_pupil("Ann"), room.new_pupil("Bo"))
    id = room.assign(skill_a, 1, ["Ann"], due: tuesday)
    wait_until(tuesday + 1h)
    room.change_due(id, tuesday)
    expect room.change_due(id, tuesday + 30m) fails e and e.message.contains("in the future")
    room.add_pupils(id, ["Bo"])
    expect room.counts(id) == ["Ann: Overdue, 0 right of 0", "Bo: Overdue, 0 right of 0"]
  })
}

test "a pupil who is added again keeps her counts, unless she was taken off" with scenarios {
  play(() => {
    room = two_skill_room()
    (ann, _) = (room.new_pupil("Ann"), room.new_pupil("Bo"))
    id = room.assign(skill_a, 1, ["Ann"])
    ann.practice(skill_a, "xv")
    room.add_pupils(id, ["Ann", "Bo"])
    expect room.counts(id) == ["Bo: Not started, 0 right of 0", "Ann: Done, 1 right of 2"]
    for name in ["Ann", "Bo"] { room.take_off(id, name) }
    expect listed(room).map(it => (it.done_count, it.pupil_count)) == [(0, 0)]
    room.add_pupils(id, ["Ann"])
    expect room.counts(id) == ["Ann: Not started, 0 right of 0"]
  })
}

test "nobody is added if one of them isn't in the class, or the assignment has gone"
    with scenarios {
  play(() => {
    room = two_skill_room()
    _ = (room.new_pupil("Ann"), room.new_pupil("Bo"))
    id = room.assign(skill_a, 1, ["Ann"])
    adding = Server.assignments.add_pupils(room.id, id, [room.id_of("Bo"), "a stranger"])
    expect room.teacher.send(adding) fails e and e.message.contains("isn't in this class")
    expect room.counts(id) == ["Ann: Not started, 0 right of 0"]
    room.teacher.send(Server.assignments.delete(room.id, room.terms(id)))
    expect room.add_pupils(id, ["Bo"]) fails e and e.message == "That assignment has been deleted."
    expect listed(room).is_empty()
  })
}

test "an assignment isn't deleted if it has changed since it was shown" with scenarios {
  play(() => {
    room = two_skill_room()
    _ = (room.new_pupil("Ann"), room.new_pupil("Bo"))
    id = room.assign(skill_a, 1, ["Ann"])
    deleting = Server.assignments.delete(room.id, room.terms(id))
    if each(false, true) { room.add_pupils(id, ["Bo"]) } else { room.change_due(id, thursday) }
    expect room.teacher.send(deleting) fails e and e.code == "changed_elsewhere"
    expect listed(room).size == 1
  })
}

test "neither a pupil nor another teacher can set, change, delete or look at an assignment"
    with scenarios {
  play(() => {
    (room, other) = (two_skill_room(), two_skill_room("tom"))
    (ann, _) = (room.new_pupil("Ann"), room.new_pupil("Bo"))
    _ = ann.also_in(other)
    id = room.assign(skill_a, 1, ["Ann"])
    (before, plan, terms) = (room.report(id), room.plan(skill_a, 1, ["Bo"]), room.terms(id))
    sooner = Edit.of(Deadline { due: friday }, Deadline { due: thursday })
    for outsider in [ann.client, other.teacher] {
      expect outsider.post_call(Server.assignments.set(room.id, plan)).status() == 404
      expect outsider.post_call(Server.assignments.list(room.id)).status() == 404
      for class_id in [room.id, other.id] {
        replies = [
          outsider.post_call(Server.assignments.report(class_id, id)),
          outsider.post_call(Server.assignments.change_due(class_id, id, sooner)),
          outsider.post_call(Server.assignments.add_pupils(class_id, id, plan.pupil_ids)),
          outsider.post_call(Server.assignments.take_off(class_id, id, room.id_of("Ann"))),
          outsider.post_call(Server.assignments.delete(class_id, terms)),
        ]
        expect replies.all(reply => reply.status() == 404)
      }
    }

    expect room.report(id) == before and listed(room) == [before.heading]
  })
}

test "a pupil who is removed is taken off that class's assignments for good" with scenarios {
  play(() => {
    (room, other) = (two_skill_room(), two_skill_room("tom"))
    (ann, _) = (room.new_pupil("Ann"), room.new_pupil("Bo"))
    _ = ann.also_in(other)
    (shared, hers) = (room.assign(skill_a, 1, ["Ann", "Bo"]), room.assign(skill_b, 1, ["Ann"]))
    elsewhere = other.assign(skill_a, 1, ["Ann"])
    room.teacher.send(Server.pupils.remove(room.id, room.id_of("Ann")))
    ann.also_in(room).practice(skill_a, "v")
    expect listed(room).map(it => (it.id, it.pupil_count)) == [(hers, 0), (shared, 1)]
    expect other.counts(elsewhere) == ["Ann: Not started, 0 right of 0"]
    room.teacher.send(Server.classes.delete(room.id))
    expect listed(other).map(it => it.pupil_count) == [1]
  })
}
