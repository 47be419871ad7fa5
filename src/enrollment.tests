import test_tabs { BrowserTab, css, open_tab }
import server/scenarios { anonymous }
import ./main { play }
import ./school { empty_room }

fn join_by_form(tab: BrowserTab, code: Str, username: Str) {
  tab.type("Class code", code)
  tab.type("Your name", "Ann Lee")
  tab.type("Choose a username", username)
  tab.type("Choose a password", "a-password")
  tab.click("Join my class")
}

test "a pupil joins with her class's code, and each mistake is explained"
    with scenarios, test_tabs {
  play(() => {
    (room, tab) = (empty_room(), open_tab("/"))
    _ = room.new_pupil("bo")
    tab.click("I'm new, and I have a class code")
    join_by_form(tab, "BCD-FGH-346", "bo")
    expect tab.is_visible("No class has that code. Check it with your teacher.")
    join_by_form(tab, room.code(), "Bo")
    expect tab.is_visible("Someone has that username. If it's you, sign in. If not, try another.")
    join_by_form(tab, room.code(), "tom@example.com")
    expect tab.has_text(css("form"), "no spaces and no @")
    join_by_form(tab, room.code().lower_ascii().replace("-", " "), "ann")
    expect tab.is_visible("Ann Lee") and tab.is_visible("Sign out")
  })
}

test "a pupil can join a second class, but only once, and a teacher can't" with scenarios {
  play(() => {
    (ann, other) = (empty_room().new_pupil("ann"), empty_room("tom"))
    joining = Server.enrollment.join(other.code())
    ann.client.send(joining)
    expect ann.client.send(joining) fails e and e.message == "You're already in that class."
    expect other.teacher.send(joining) fails e and e.kind is :forbidden
  })
}

test "a full class turns a pupil away, and leaves her no account" with scenarios {
  set_time_limit(2m)
  play(() => {
    room = empty_room()
    for number in 1..=100 { _ = room.new_pupil("pupil{number}") }
    expect anonymous()
        .send(Server.enrollment.sign_up(room.code(), "Ann", "ann", "a-password")) fails e
      and e.message == "That class is full. Tell your teacher."
    expect anonymous().send(Server.account.sign_in("ann", "a-password")) fails _
  })
}
