import test_tabs { css }
import server/scenarios { anonymous }
import ./account { signed_in, signed_in_with }
import ./main { play }
import ./people
import ./school { adding_fractions, empty_room, fractions_room, multiples }
import ./enrollment
import ./reports
import ./screens { open_pupil }

test "a teacher ends a pupil's detours, but not from a screen that's behind"
    with scenarios, test_tabs {
  play(() => {
    room = fractions_room()
    ann = room.new_pupil("Ann")
    ann.practice(adding_fractions, "xxx xxx")
    stale =
      Server.pupils.end_detours(room.id, room.id_of("Ann"), Seen.of([adding_fractions, multiples]))
    expect room.teacher.send(stale) fails e and e.code == "changed_elsewhere"
    tab = open_pupil(room, "Ann")
    tab.click("End the detour")
    expect ann.desk().trail == ["Adding fractions"] and not tab.is_visible("End the detour")
    expect ann.desk().question.problem is :calculate(_, :plus, _)
    tab.click("All pupils")
    expect tab.texts(css(".row-link")) == ["Ann"]
    again = Server.pupils.end_detours(room.id, room.id_of("Ann"), Seen.of([adding_fractions]))
    expect room.teacher.send(again) fails e and e.message == "That pupil isn't on a detour."
  })
}

test "a teacher looks up a username, and replaces a forgotten password" with scenarios, test_tabs {
  play(() => {
    room = empty_room()
    (ann, tab) = (room.new_pupil("Ann Lee"), open_pupil(room, "Ann Lee"))
    tab.click("More")
    tab.click("Help with signing in")
    expect tab.is_visible("Their username is annlee.")
    expect tab.has_text(css("dialog"), "It's temporary")
    tab.type("New password", "red fox jumps")
    tab.click("Set password")
    expect tab.is_visible("Ann Lee can sign in with the new password.")
    expect ann.client.send(Server.account.me()) fails e and e.kind is :signed_out
    anonymous().send(Server.account.sign_in("annlee", "red fox jumps"))
  })
}

test "a teacher is told to ask an admin about a pupil whom they share" with scenarios, test_tabs {
  set_time_limit(2m)
  play(() => {
    room = empty_room()
    _ = room.new_pupil("Ann").also_in(empty_room("tom"))
    tab = open_pupil(room, "Ann")
    tab.click("More")
    tab.click("Help with signing in")
    tab.type("New password", "red fox jumps")
    tab.click("Set password")
    expect tab.has_text(css("dialog"), "Ask an admin to replace this pupil's password.")
  })
}

test "only an admin can replace the password of a pupil who is in no class"
    with scenarios, test_tabs {
  set_time_limit(2m)
  play(() => {
    room = empty_room()
    (_, id) = (room.new_pupil("Ann Lee"), room.id_of("Ann Lee"))
    room.teacher.send(Server.pupils.remove(room.id, id))
    expect room.teacher.send(Server.pupils.set_password(room.id, id, "red fox jumps")) fails e
      and e.kind is :not_found
    expect room.teacher.send(Server.pupils.set_password(none, id, "red fox jumps")) fails e
      and e.kind is :forbidden

    tab = signed_in("admin").open_tab("/people")
    tab.click("Manage annlee")
    tab.click("Help with signing in")
    expect tab.is_visible("Their username is annlee.")
    tab.type("New password", "red fox jumps")
    tab.click("Set password")
    expect tab.is_visible("Ann Lee can sign in with the new password.")
    expect signed_in_with("annlee", "red fox jumps").send(Server.account.me()) fails e
      and e.code == "temporary_password"
  })
}

test "nobody can set the password of a pupil who has become a teacher" with scenarios {
  play(() => {
    (room, admin) = (empty_room(), signed_in("admin"))
    (_, id) = (room.new_pupil("Ann"), room.id_of("Ann"))
    admin.send(Server.people.set_role(id, :teacher))
    expect admin.send(
      Server.pupils.set_password(each(some(room.id), none), id, "red fox jumps")
    ) fails e and e.kind is :forbidden
  })
}

test "a removed pupil loses the class and her work in it" with scenarios, test_tabs {
  play(() => {
    room = fractions_room()
    (ann, bo) = (room.new_pupil("Ann"), room.new_pupil("Bo"))
    ann.practice(multiples, "vx")
    bo.practice(multiples, "v")
    tab = open_pupil(room, "Ann")
    tab.click("More")
    tab.click("Remove from the class")
    tab.click("Remove")
    expect tab.texts(css(".row-link")) == ["Bo"]
    expect ann.desk() fails e and e.message == "You aren't in that class."
    ann.client.send(Server.enrollment.join(room.code()))
    expect ann.client.send(Server.reports.work(room.id, none)).attempts.is_empty()
    expect bo.client.send(Server.reports.work(room.id, none)).attempts.size == 1
  })
}

test "only her teacher can end her detours, remove her, or help her sign in" with scenarios {
  play(() => {
    (room, other) = (fractions_room(), empty_room("tom"))
    (ann, bo, id) = (room.new_pupil("Ann"), room.new_pupil("Bo"), room.id_of("Ann"))
    ann.practice(adding_fractions, "xxx")
    trail: List<SkillId> = [adding_fractions, multiples]
    leaver = room.new_pupil("Cy")
    room.teacher.send(Server.pupils.remove(room.id, room.id_of("Cy")))
    tries = [
      (leaver.client, room.id),
      (ann.client, room.id),
      (bo.client, room.id),
      (other.teacher, room.id),
      (other.teacher, other.id),
    ]
    for (caller, class_id) in tries {
      expect caller.send(Server.pupils.end_detours(class_id, id, Seen.of(trail))) fails e
        and e.kind is :not_found
      expect caller.send(Server.pupils.remove(class_id, id)) fails e and e.kind is :not_found
      expect caller.send(Server.pupils.username(class_id, id)) fails e and e.kind is :not_found
      expect caller.send(Server.pupils.set_password(class_id, id, "red fox jumps")) fails _
    }
  })
}
