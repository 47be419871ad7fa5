// What a password that was replaced for a pupil can and can't do.
import server/scenarios { TestClient, anonymous, as_user }
import ./account
import ./enrollment
import ./main { play }
import ./pupils
import ./reports
import ./school { empty_room, fractions_room, multiples }

const temporary = "red fox jumps"

fn sign_in(login: Str, password: Str) -> TestClient {
  as_user(login).with_login(anonymous().post_call(Server.account.sign_in(login, password)))
}

test "a teacher can't replace the password of a pupil who has another teacher" with scenarios {
  play(() => {
    (one, two) = (fractions_room("one"), empty_room("two"))
    ann = one.new_pupil("ann")
    _ = ann.also_in(two)
    ann.practice(multiples, "x")
    replacing = Server.pupils.set_password(two.id, two.id_of("ann"), temporary)
    expect two.teacher.send(replacing) fails e
      and e.message == "Ask an admin to replace this pupil's password."
    for client in [ann.client, sign_in("ann", "a-password")] {
      expect client.send(Server.reports.work(one.id, none)).attempts.size == 1
    }

    expect anonymous().send(Server.account.sign_in("ann", temporary)) fails _
  })
}

test "a password that her teacher knows doesn't follow her into another class" with scenarios {
  play(() => {
    (one, two) = (empty_room("one"), empty_room("two"))
    _ = two.new_pupil("bo")
    two.teacher.send(Server.pupils.set_password(two.id, two.id_of("bo"), temporary))
    expect sign_in("bo", temporary).send(Server.enrollment.join(one.code())) fails e
      and e.kind is :forbidden
  })
}
