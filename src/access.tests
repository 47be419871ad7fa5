import calls { Edit, Seen }
import server/access_test { Customer }
import server/request_search
import server/scenarios { Reply, TestClient, anonymous }
import server/two_worlds
import ../share/curriculum { Details }
import ../share/problem { by_hand }
import ./account { signed_in }
import ./home
import ./main { play }
import ./people { invited }
import ./school { Pupil, Room, adding_fractions, fractions_room, skill_a, two_skill_room }
import ./skills
import ./practice
import ./pupils
import ./reports
import ./enrollment
import ./assignments { Deadline }

// This finds every export by itself, and fails if one lets someone into a class that isn't theirs,
// or do what their role may not.
test "each route keeps users apart" with scenarios {
  set_time_limit(5m)
  access_test.run(play, set_up_class, [
    :shared_input("/_calls/enrollment/*", "code"),  // A code works for whoever has it.
    :shared("/_calls/reset/*"),
  ])
}

// This sends generated requests, and fails if one panics or has to be stopped by `State.rules`.
test "no request breaks a rule" (seed: request_search.Seed) with scenarios {
  set_time_limit(5m)
  request_search.run(play, seed, set_up_class)
}

// These play a scene twice, changing only a secret, and fail if any route then sends an outsider
// something different.
test "only an admin can tell what a member's email address is" with scenarios {
  set_time_limit(5m)
  two_worlds.run(play, worlds => {
    (admin, (bo, _)) = (signed_in("admin"), invited("bo"))
    _ = worlds.secretly_either(
      owner: admin,
      outsiders: [bo, anonymous()],
      () => admin.post_call(Server.people.invite("Ann", "ann@example.com", :pupil)),
      () => admin.post_call(Server.people.invite("Ann", "amy@example.com", :pupil)),
    )
  })
}

test "a classmate can't tell whether a pupil was right or wrong" with scenarios {
  set_time_limit(5m)
  two_worlds.run(play, worlds => {
    room = fractions_room()
    (ann, bo) = (room.new_pupil("ann"), room.new_pupil("bo"))
    ann.practice(adding_fractions, "xx")
    question = ann.desk().question
    right_answer = by_hand(question.problem)
    _ = worlds.secretly_either(
      owner: ann.client,
      outsiders: [bo.client, invited("tom", :teacher).0, anonymous()],
      () => ann.client.post_call(Server.practice.answer(room.id, question, right_answer)),
      () => ann.client.post_call(Server.practice.answer(room.id, question, school.wrong_answer)),
    )
    bo.practice(adding_fractions, "x")
  })
}

test "a pupil's other teacher can't tell how she's doing, and nor can either class" with scenarios {
  set_time_limit(5m)
  two_worlds.run(play, worlds => {
    (room, other) = (fractions_room(), fractions_room("tom"))
    (ann, bo, cy) = (room.new_pupil("ann"), room.new_pupil("bo"), other.new_pupil("cy"))
    ann_elsewhere = ann.also_in(other)
    ann_elsewhere.practice(adding_fractions, "xx")
    ann.practice(adding_fractions, "")

    // She either masters the skill, or goes down two detours and gets stuck.
    _ = worlds.secretly_either(
      owner: room.teacher,
      outsiders: [other.teacher, bo.client, cy.client],
      () => desk_after(ann, "vvvvv"),
      () => desk_after(ann, "xxx xxx xxx"),
    )
    ann_elsewhere.answer("x")
    bo.practice(adding_fractions, "xxx")
    ask_after_ann(other, room.id)
  })
}

test "a pupil can't tell who else has an assignment, or how they're doing" with scenarios {
  set_time_limit(5m)
  two_worlds.run(play, worlds => {
    room = fractions_room()
    (ann, bo, cy) = (room.new_pupil("ann"), room.new_pupil("bo"), room.new_pupil("cy"))
    shared = room.assign(adding_fractions, 2, ["ann"])
    _ = worlds.secretly(owner: room.teacher, outsiders: [ann.client, cy.client], () => {
      room.add_pupils(shared, ["bo"])
      _ = room.assign(adding_fractions, 1, ["bo"])
      bo.practice(adding_fractions, "")
      desk_after(bo, "vv")
    })

    _ = room.assign(adding_fractions, 1, ["ann"])
    for pupil in [ann, cy] { pupil.practice(adding_fractions, "v") }
  })
}

// The replies to every query about her work that a pupil may call.
fn all_sent_to(pupil: Pupil) -> List<Text> {
  [
    pupil.client.post_call(Server.home.courses()).body,
    pupil.client.post_call(Server.practice.desk(pupil.class_id)).body,
    pupil.client.post_call(Server.reports.work(pupil.class_id, none)).body,
  ]
}

test "nothing that a pupil is sent changes with a classmate's assignments" with scenarios {
  play(() => {
    room = two_skill_room()
    (ann, bo, cy) = (room.new_pupil("Ann"), room.new_pupil("Bo"), room.new_pupil("Cy"))
    for pupil in [ann, cy] { pupil.practice(skill_a, "v") }
    id = room.assign(skill_a, 2, ["Ann", "Bo"])
    before = all_sent_to(ann) + all_sent_to(cy)
    for step in 0..4 {
      match step {
        0 => bo.practice(skill_a, "v")
        1 => bo.answer("v")
        2 => room.take_off(id, "Bo")
        else => _ = room.assign(skill_a, 1, ["Bo"])
      }

      expect all_sent_to(ann) + all_sent_to(cy) == before
    }
  })
}

fn desk_after(pupil: Pupil, marks: Str) -> Reply {
  pupil.answer(marks)
  pupil.client.post_call(Server.practice.desk(pupil.class_id))
}

test "her teacher and classmates can't tell that she has joined another class" with scenarios {
  set_time_limit(5m)

  // The owner accepts that a refusal to replace her password does tell her teacher.
  two_worlds.run(play, except: ["POST /_calls/pupils/set_password"], worlds => {
    (room, other) = (fractions_room(), fractions_room("tom"))
    (ann, bo, cy) = (room.new_pupil("ann"), room.new_pupil("bo"), other.new_pupil("cy"))
    joining = Server.enrollment.join(other.code())
    _ = worlds.secretly(
      owner: other.teacher,
      outsiders: [room.teacher, bo.client, cy.client],
      () => ann.client.post_call(joining),
    )
    ann.practice(adding_fractions, "xxx")
    ask_after_ann(room, other.id)
  })
}

// Her teacher in `room` tries each call on her, there and in her other class, and then edits her
// skill.
fn ask_after_ann(room: Room, other_class_id: Str) {
  id = room.id_of("ann")
  trail: List<Int> = [adding_fractions, school.multiples]
  for class_id in [room.id[..], other_class_id] {
    _ = room.teacher.post_call(Server.reports.work(class_id, id))
    _ = room.teacher.post_call(Server.pupils.username(class_id, id))
    _ = room.teacher.post_call(Server.pupils.end_detours(class_id, id, Seen.of(trail)))
  }

  room.set_prerequisites(adding_fractions, [])
}

// Whatever isn't listed here is refused, including a route that's added later.
const not_for_pupils = """
  /_calls/* except /_calls/account/* /_calls/enrollment/* /_calls/reset/* /_calls/classes/list
  /_calls/home/* /_calls/practice/* /_calls/reports/work /_calls/session /_calls/sign_out
  """

const not_for_replaced_passwords = """
  /_calls/* except /_calls/account/change_password /_calls/account/sign_in
  /_calls/enrollment/sign_up /_calls/reset/* /_calls/session /_calls/sign_out
  """

// This is called for each of two classes, on one server.
fn set_up_class(name: Str) -> Customer {
  (room, admin) = (fractions_room(name), signed_in("admin"))
  (pupil, leaver) = (room.new_pupil("pupil-{name}"), room.new_pupil("left-{name}"))
  pupil_who_forgot(room, "back-{name}")
    .send(Server.account.change_password(school.temporary, "a-password"))
  signed_out = room.new_pupil("old-{name}").client
  expect signed_out.post("/_calls/sign_out", "").status() == 204
  removing = Server.pupils.remove(room.id, room.id_of("left-{name}"))
  (forgetful, promoted) =
    (pupil_who_forgot(room, "forgot-{name}"), pupil_who_forgot(room, "rose-{name}"))
  admin.send(Server.people.set_role(room.id_of("rose-{name}"), :admin))
  give_lesson(room, pupil, name)
  Customer {
    people: [room.teacher, pupil.client],
    staff: [admin],
    staff_only: ["/_calls/people/*"],
    refused: [
      (signed_out, "/_calls/account/me"),
      (pupil.client, not_for_pupils),
      (forgetful, not_for_replaced_passwords),
      (promoted, not_for_replaced_passwords),
    ],
    leavers: [(leaver.client, room.teacher.new_call(removing))],
  }
}

fn pupil_who_forgot(room: Room, username: Str) -> TestClient {
  room.new_pupil(username).practice(adding_fractions, "x")
  room.replace_password(username)
}

// Sends the calls whose arguments or callers the tests above couldn't guess. Those that work only
// once come last, so that the pupil is made to try them too.
fn give_lesson(room: Room, pupil: Pupil, name: Str) {
  (details, pupil_id) = (room.skill(adding_fractions).details(), room.id_of("pupil-{name}"))
  room.teacher.send(Server.skills.set_focus(room.id, adding_fractions))
  assigned = room.assign(adding_fractions, 5, ["pupil-{name}"])
  room.put_away(room.assign(school.equivalents, 1, ["pupil-{name}"]))
  pupil.practice(adding_fractions, "xxx xxx vvv vv")
  _ = pupil.client.send(Server.home.courses())
  _ = room.teacher.send(Server.reports.work(room.id, pupil_id))

  // The teacher ends a classmate's detour, so that hers is left for the tests to find.
  room.new_pupil("classmate-{name}").practice(adding_fractions, "xxx")
  classmate_id = room.id_of("classmate-{name}")
  room.add_pupils(assigned, ["classmate-{name}"])
  trail: List<Int> = [adding_fractions, school.multiples]
  ending = Server.pupils.end_detours(room.id, classmate_id, Seen.of(trail))
  renamed = Edit.of(details, Details { ..details, name: "Sums of {name}" })
  sooner = Edit.of(Deadline { due: school.friday }, Deadline { due: school.thursday })
  unwanted = room.terms(room.assign(school.multiples, 1, ["pupil-{name}"]))
  _ = room.teacher.send(Server.skills.change(room.id, adding_fractions, renamed))
  _ = room.teacher.send(Server.assignments.change_due(room.id, assigned, sooner))
  room.teacher.send(Server.assignments.take_off(room.id, assigned, classmate_id))
  room.teacher.send(Server.assignments.delete(room.id, unwanted))
  room.teacher.send(ending)
}
