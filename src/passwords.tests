// What a password that was replaced for a pupil can and can't do.
import server/scenarios { anonymous }
import ./account { signed_in, signed_in_with }
import ./enrollment
import ./main { play }
import ./pupils
import ./reports
import ./school { Room, empty_room, fractions_room, multiples, temporary }
import ./classes

test "a teacher can't replace the password of a pupil who has another teacher" with scenarios {
  play(() => {
    (one, two) = (fractions_room("one"), empty_room("two"))
    ann = one.new_pupil("ann")
    _ = ann.also_in(two)
    ann.practice(multiples, "x")
    replacing = Server.pupils.set_password(two.id, two.id_of("ann"), temporary)
    expect two.teacher.send(replacing) fails e
      and e.message == "Ask an admin to replace this pupil's password."
    for client in [ann.client, signed_in_with("ann", "a-password")] {
      expect client.send(Server.reports.work(one.id, none)).attempts.size == 1
    }

    expect anonymous().send(Server.account.sign_in("ann", temporary)) fails _
  })
}

test "a password that her teacher knows doesn't follow her into another class" with scenarios {
  play(() => {
    (one, two) = (empty_room("one"), empty_room("two"))
    _ = two.new_pupil("bo")
    two.teacher.send(Server.pupils.set_password(two.id, two.id_of("bo"), temporary))
    expect signed_in_with("bo", temporary).send(Server.enrollment.join(one.code())) fails e
      and e.kind is :forbidden
  })
}

test "a password is replaced just for an admin, or the teacher of all her classes" with scenarios {
  set_time_limit(2m)
  play(() => {
    (first, elsewhere) = (empty_room("two"), empty_room("one"))
    second = Room { ..first, id: first.teacher.send(Server.classes.create("Owls")) }
    (ann, id) = (first.new_pupil("ann"), first.id_of("ann"))
    (is_admin, has_joined, has_left) = (each(false, true), each(false, true), each(false, true))
    if each(false, true) { _ = ann.also_in(second) }
    if has_joined { _ = ann.also_in(elsewhere) }
    if has_joined and has_left {
      elsewhere.teacher.send(Server.pupils.remove(elsewhere.id, id))
    }

    caller = if is_admin { signed_in("admin") } else { first.teacher }
    status = caller.post_call(Server.pupils.set_password(first.id, id, temporary)).status()
    is_allowed = is_admin or not has_joined or has_left
    expect status == if is_allowed { 200 } else { 403 }
    anonymous()
      .send(Server.account.sign_in("ann", if is_allowed { temporary } else { "a-password" }))
  })
}
