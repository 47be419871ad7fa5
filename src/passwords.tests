// What a password that was replaced for a pupil can and can't do.
import tasks
import test_tabs { BrowserTab, css, open_tab }
import server/scenarios { TestClient, anonymous, checkpoint, kill, start, wait }
import ./account { mailed_code, sign_in_by_form, signed_in, signed_in_with }
import ./enrollment
import ./main { play }
import ./home
import ./people { invited }
import ./practice
import ./pupils
import ./reports
import ./reset
import ./school { Room, empty_room, fractions_room, multiples, temporary }
import ./classes
import ./screens { check, open_practice }

// Returns her client, which has a new session.
fn choose_own(client: TestClient) -> TestClient {
  client.with_login(client.post_call(Server.account.change_password(temporary, "my own words")))
}

test "a teacher can't replace the password of a pupil who has another teacher" with scenarios {
  play(() => {
    (one, two) = (fractions_room("one"), empty_room("two"))
    ann = one.new_pupil("ann")
    _ = ann.also_in(two)
    ann.practice(multiples, "x")
    replacing = Server.pupils.set_password(two.id, two.id_of("ann"), temporary)
    expect two.teacher.send(replacing) fails e
      and e.message == "Ask an admin to replace this pupil's password."
    for client in [ann.client, signed_in_with("ann", "a-password")] {
      expect client.send(Server.reports.work(one.id, none)).attempts.size == 1
    }

    expect anonymous().send(Server.account.sign_in("ann", temporary)) fails _

    signed_in("admin").send(replacing)
    expect ann.desk() fails e and e.kind is :signed_out
    expect signed_in_with("ann", temporary).send(Server.reports.work(one.id, none)) fails e
      and e.code == "temporary_password"
  })
}

test "a password that her teacher knows doesn't follow her into another class" with scenarios {
  play(() => {
    (one, two) = (empty_room("one"), empty_room("two"))
    _ = two.new_pupil("bo")
    two.teacher.send(Server.pupils.set_password(two.id, two.id_of("bo"), temporary))
    expect signed_in_with("bo", temporary).send(Server.enrollment.join(one.code())) fails e
      and e.kind is :forbidden
  })
}

test "a password is replaced just for an admin, or the teacher of all her classes" with scenarios {
  set_time_limit(2m)
  play(() => {
    (first, elsewhere) = (empty_room("two"), empty_room("one"))
    second = Room { ..first, id: first.teacher.send(Server.classes.create("Owls")) }
    (ann, id) = (first.new_pupil("ann"), first.id_of("ann"))
    (is_admin, has_joined, has_left) = (each(false, true), each(false, true), each(false, true))
    if each(false, true) { _ = ann.also_in(second) }
    if has_joined { _ = ann.also_in(elsewhere) }
    if has_joined and has_left {
      elsewhere.teacher.send(Server.pupils.remove(elsewhere.id, id))
    }

    caller = if is_admin { signed_in("admin") } else { first.teacher }
    status = caller.post_call(Server.pupils.set_password(first.id, id, temporary)).status()
    is_allowed = is_admin or not has_joined or has_left
    expect status == if is_allowed { 200 } else { 403 }
    anonymous()
      .send(Server.account.sign_in("ann", if is_allowed { temporary } else { "a-password" }))
  })
}

test "a temporary password opens nothing, and his own finds his work as it was" with scenarios {
  play(() => {
    (one, two) = (empty_room("one"), fractions_room("two"))
    (bo, id) = (two.new_pupil("bo"), two.id_of("bo"))
    _ = bo.also_in(Room { ..two, id: two.teacher.send(Server.classes.create("Owls")) })
    bo.practice(multiples, "xx")
    answered = bo.desk().question
    bo.answer("x")
    desk = bo.desk()
    replacing = Server.pupils.set_password(two.id, id, temporary)
    two.teacher.send(replacing)
    kill()
    start([])

    (his, teachers) = (signed_in_with("bo", temporary), signed_in_with("bo", temporary))
    replies = [
      his.post_call(Server.home.courses()),
      his.post_call(Server.practice.desk(two.id)),
      his.post_call(Server.reports.work(two.id, none)),
      his.post_call(Server.practice.choose(two.id, multiples)),
      his.post_call(Server.practice.answer(two.id, desk.question, "12")),
      his.post_call(Server.practice.answer(two.id, answered, "12")),
      his.post_call(Server.enrollment.join(one.code())),
    ]
    expect replies.all(reply => reply.status() == 403 and reply.contains("temporary_password"))
    expect his.send(Server.account.change_password(temporary, temporary)) fails e
      and e.message == "Choose a password that isn't the temporary one."

    own = choose_own(his)
    expect own.send(Server.practice.desk(two.id)) == desk
    own.send(Server.enrollment.join(one.code()))
    expect teachers.send(Server.practice.desk(two.id)) fails e and e.kind is :signed_out
    expect anonymous().send(Server.account.sign_in("bo", temporary)) fails _
    expect two.teacher.send(replacing) fails e and e.message.starts_with("Ask an admin")
  })
}

fn choose_by_form(tab: BrowserTab, password: Str) {
  tab.type("Current password", temporary)
  tab.type("New password", password)
  tab.click("Change password")
}

test "every screen asks her to choose her own password, and then she carries on"
    with scenarios, test_tabs {
  play(() => {
    room = fractions_room()
    room.new_pupil("ann").practice(multiples, "xxx")
    _ = room.replace_password("ann")
    tab = open_tab("/")
    sign_in_by_form(tab, "ann", temporary)
    addresses: List<Text> = [
      "/",
      "/account",
      "/work/{room.id}",
      "/practice/none",
      "/practice/{room.id}",
    ]
    for address in addresses {
      tab.visit(address)
      expect tab.texts(css("h1, button, a"))
        == ["Choose your own password", "Change password", "Sign out"]
    }

    choose_by_form(tab, temporary)
    expect tab.is_visible("Choose a password that isn't the temporary one.")
    choose_by_form(tab, "my own words")
    expect tab.texts(css(".trail li")) == ["Common multiples", "Multiplying"]
  })
}

test "a temporary password doesn't bring back a screen that she left open, and can sign out"
    with scenarios, test_tabs {
  play(() => {
    room = fractions_room()
    ann = room.new_pupil("ann")
    ann.practice(multiples, "")
    tab = open_practice(ann)
    _ = room.replace_password("ann")
    check(tab, "12")
    sign_in_by_form(tab, "ann", temporary)
    expect tab.texts(css("h1")) == ["Choose your own password"]
    tab.click("Sign out")
    expect tab.is_visible("Welcome back")
  })
}

test "she can't keep the temporary password by spelling it another way, or by trying often"
    with scenarios {
  play(() => {
    (room, composed, decomposed) = (empty_room(), "caf\u{e9} au lait", "cafe\u{301} au lait")
    _ = room.new_pupil("ann")
    room.teacher.send(Server.pupils.set_password(room.id, room.id_of("ann"), composed))
    ann = signed_in_with("ann", decomposed)
    for _ in 0..each(0, 2, 3, 12) {
      expect ann.send(Server.account.change_password("a wrong one", "my own words")) fails _
    }

    expect ann.send(Server.account.change_password(composed, decomposed)) fails e
      and e.kind is :invalid
    expect ann.send(Server.account.me()) fails e and e.code == "temporary_password"
  })
}

test "a mailed link can't make the temporary password her own" with scenarios {
  play(() => {
    (room, (ann, id)) = (empty_room(), invited("ann"))
    ann.send(Server.enrollment.join(room.code()))
    room.teacher.send(Server.pupils.set_password(room.id, id, temporary))
    since = checkpoint()
    anonymous().send(Server.reset.send_link("ann@example.com"))
    anonymous().send(Server.reset.set_password(mailed_code("ann", since), temporary))
    again = signed_in_with("ann@example.com", temporary)
    expect again.send(Server.home.courses()) fails e and e.code == "temporary_password"
    expect choose_own(again).send(Server.home.courses()).size == 1
  })
}

test "her joining another class races her teacher's replacing her password, and one wins"
    with scenarios {
  set_time_limit(2m)
  play(() => {
    (one, two) = (empty_room("one"), empty_room("two"))
    bo = two.new_pupil("bo")
    racing = [
      bo.client.new_call(Server.enrollment.join(one.code())),
      two.teacher.new_call(Server.pupils.set_password(two.id, two.id_of("bo"), temporary)),
    ]
    simulate(only: [], () => {
      statuses = tasks.map_index(2, i => racing[i].send().status())
      expect statuses is [200, 403] | [401 | 403, 200]
    })
  })
}

test "a request that's held open while she chooses her own password gets nothing" with scenarios {
  play(() => {
    (one, two) = (empty_room("one"), fractions_room("two"))
    two.new_pupil("bo").practice(multiples, "x")
    his = two.replace_password("bo")
    teachers = signed_in_with("bo", temporary).with_slow_body(each(2s, 8s))
    held = each(
      teachers.new_call(Server.reports.work(two.id, none)),
      teachers.new_call(Server.enrollment.join(one.code())),
    )
    statuses = tasks.map_index(2, i => {
      if i == 0 { return held.send().status() }
      wait(500ms)
      his.post_call(Server.account.change_password(temporary, "my own words")).status()
    })

    expect statuses == [403, 200]
  })
}
