// The screens where a teacher sets assignments, and follows them.
import calls
import test_tabs { BrowserTab, css, open_blank_tab }
import server/scenarios { becomes_true, wait }
import ./account { sign_in_by_form }
import ./assignments
import ./main { play }
import ./pupils
import ./school {
  empty_room, friday, skill_a, skill_b, thursday, tuesday, two_skill_room, wait_until, wednesday,
}
import ./screens { open_assignment, open_class, rows }

// Leaves the pupils to be chosen.
fn fill_in(tab: BrowserTab, skill: Str, target: Str, due: Str = "2027-03-05T15:00") {
  tab.click("New assignment")
  tab.type("Skill", skill)
  tab.type("Right answers (1 to 50)", target)
  tab.type("Due", due)
}

test "a teacher sets an assignment, after each kind of mistake" with scenarios, test_tabs {
  set_time_limit(2m)
  play(() => {
    room = two_skill_room()
    _ = (room.new_pupil("Ann"), room.new_pupil("Bo"), room.new_pupil("Cy"))
    tab = open_class(room, "overview")
    tab.click("Assignments")
    expect tab.is_visible("There are no assignments yet.")
    fill_in(tab, "B", each("0", "51"), due: "2027-03-01T08:59")
    tab.click("Set assignment")
    expect tab.has_text(css("dialog"), "Choose a target from 1 to 50.")
    tab.type("Right answers (1 to 50)", "50")
    tab.click("Set assignment")
    expect tab.has_text(css("dialog"), "Choose a due time that's in the future.")
    tab.type("Due", "2027-03-02T15:00")
    tab.click("Set assignment")
    expect tab.has_text(css("dialog"), "Choose at least one pupil.")

    tab.click("Everyone")
    tab.click("Remove: Bo")
    tab.click("Set assignment")
    expect rows(tab) == ["B | 50 right answers | Mar 2, 2027, 3:00 PM | 0 of 2 done"]
    id = room.teacher.send(Server.assignments.list(room.id))[0].id
    expect room.report(id).entries.map(it => it.pupil.name) == ["Ann", "Cy"]
  })
}

test "an assignment's form can be put right when its skill or a pupil is removed elsewhere"
    with scenarios, test_tabs {
  set_time_limit(2m)
  play(() => {
    room = two_skill_room()
    _ = (room.new_pupil("Ann"), room.new_pupil("Bo"))
    tab = open_class(room, "assignments")
    fill_in(tab, "B", "1")
    tab.click("Everyone")
    room.teacher.send(Server.pupils.remove(room.id, room.id_of("Bo")))
    room.delete_skill(skill_b)
    wait(5s)
    tab.click("Set assignment")
    expect tab.has_text(css("dialog"), "That skill has been deleted.")
    tab.type("Skill", "A")
    tab.click("Set assignment")
    expect tab.has_text(css("dialog"), "One of those pupils isn't in this class.")
    tab.click("Remove: A removed pupil")
    tab.click("Set assignment")
    expect rows(tab) == ["A | 1 right answer | Mar 5, 2027, 3:00 PM | 0 of 1 done"]
  })
}

test "an assignment's form picks the pupils of that moment, and one who is added starts from 0"
    with scenarios, test_tabs {
  set_time_limit(2m)
  play(() => {
    room = two_skill_room()
    room.new_pupil("Ann").practice(skill_a, "xxx")
    room.new_pupil("Bo").practice(skill_b, "xxx")
    tab = open_class(room, "assignments")
    fill_in(tab, "A", "5")
    tab.click("Those whose trouble begins here")
    expect tab.texts(css(".chip")) == ["Ann ×"]
    tab.click("Everyone")
    expect tab.texts(css(".chip")) == ["Ann ×", "Bo ×"]
    tab.click("Set assignment")

    id = room.teacher.send(Server.assignments.list(room.id))[0].id
    di = room.new_pupil("Di")
    di.practice(skill_a, "vv")
    expect di.homework().is_empty()
    room.add_pupils(id, ["Di"])
    expect di.homework() == ["A: Not started, 0 of 5"]
    di.answer("v")
    expect di.homework() == ["A: Started, 1 of 5"]
    room.take_off(id, "Di")
    room.add_pupils(id, ["Di"])
    expect di.homework() == ["A: Not started, 0 of 5"]
    room.teacher.send(Server.pupils.remove(room.id, room.id_of("Di")))
    expect di.also_in(room).homework().is_empty()
  })
}

test "the form sets just one assignment, whatever the network does" with scenarios, test_tabs {
  set_time_limit(2m)
  play(() => {
    room = two_skill_room()
    _ = room.new_pupil("Ann")
    tab = open_class(room, "assignments")
    fill_in(tab, "A", "3")
    tab.click("Everyone")
    tab.set_network(
      each(:lost_request(1), :lost_reply(1), :repeat(5s)),
      only: "/_calls/assignments/set",
    )
    tab.click("Set assignment")
    wait(45s)
    expect rows(tab) == ["A | 3 right answers | Mar 5, 2027, 3:00 PM | 0 of 1 done"]
  })
}

test "a due time is entered and shown in each reader's own time" with scenarios, test_tabs {
  set_time_limit(2m)
  play(() => {
    room = two_skill_room()
    _ = room.new_pupil("Ann")
    (teachers, hers) = (open_blank_tab("tess"), open_blank_tab("ann"))
    teachers.set_time_zone("America/New_York")
    hers.set_time_zone("Asia/Tokyo")
    teachers.visit("/classes/{room.id}/assignments")
    sign_in_by_form(teachers, "tess@example.com", "a-password")
    fill_in(teachers, "A", "3", due: "2027-03-02T15:00")
    teachers.click("Everyone")
    teachers.click("Set assignment")
    expect rows(teachers) == ["A | 3 right answers | Mar 2, 2027, 3:00 PM | 0 of 1 done"]
    expect room.teacher.send(Server.assignments.list(room.id))[0].assignment.due == tuesday + 20h

    hers.visit("/")
    sign_in_by_form(hers, "ann", "a-password")
    expect hers.is_visible("Due Mar 3, 2027, 5:00 AM")
  })
}

test "the Assignments tab lists the latest due first, and follows the pupils' work"
    with scenarios, test_tabs {
  play(() => {
    room = two_skill_room()
    (ann, _) = (room.new_pupil("Ann"), room.new_pupil("Bo"))
    _ = room.assign(skill_a, 1, ["Ann", "Bo"], due: thursday)
    _ = room.assign(skill_b, 2, ["Ann"], due: friday)
    _ = room.assign(skill_a, 2, ["Ann"], due: tuesday)
    tab = open_class(room, "assignments")
    ann.practice(skill_a, "v")
    expect becomes_true(3s, () => tab.is_visible("1 of 2 done"))
    expect rows(tab) == [
      "B | 2 right answers | Mar 5, 2027, 12:00 AM | 0 of 1 done",
      "A | 1 right answer | Mar 4, 2027, 12:00 AM | 1 of 2 done",
      "A | 2 right answers | Mar 2, 2027, 12:00 AM | 0 of 1 done",
    ]
  })
}

test "the Assignments tab of a class that has no skills points to setting them up"
    with scenarios, test_tabs {
  play(() => {
    expect open_class(empty_room(), "assignments").is_visible("Set up skills")
  })
}

test "an assignment's page shows how each pupil is doing, and who is held up"
    with scenarios, test_tabs {
  play(() => {
    room = two_skill_room()
    [ann, bo, cy, _, _] =
      ["Ann", "Bo", "Cy", "Di", "Ed"].map(name => room.new_pupil(name)) else panic("there are five")
    ann.practice(skill_a, "vv")
    cy.practice(skill_b, "xxx")
    _ = room.assign(skill_b, 2, ["Ann", "Bo", "Cy", "Di"])
    ann.practice(skill_b, "vxv")
    bo.practice(skill_b, "xv")
    tab = open_class(room, "assignments")
    tab.click("B")
    expect tab.texts(css("[role=tabpanel] hgroup > *"))
      == ["B", "2 right answers · Due Mar 5, 2027, 12:00 AM · 1 of 4 done"]
    expect rows(tab) == [
      "Bo | Started | 1 | 2 |  |  | ",
      "Cy | Not started | 0 | 0 |  | B On a detour | ",
      "Di | Not started | 0 | 0 |  |  | ",
      "Ann | Done | 2 | 3 | Mar 1, 2027, 9:00 AM |  | ",
    ]
  })
}

test "a teacher changes an assignment's due time and pupils, and then deletes it"
    with scenarios, test_tabs {
  set_time_limit(2m)
  play(() => {
    room = two_skill_room()
    for name in ["Ann", "Bo"] { room.new_pupil(name).practice(skill_a, "xxx") }
    _ = room.new_pupil("Cy")
    id = room.assign(skill_a, 2, ["Ann"])
    tab = open_assignment(room, id)
    tab.click("Change the due time")
    expect tab.value("Due") == "2027-03-05T00:00"
    tab.type("Due", "2027-03-04T00:00")
    tab.click("Save")
    expect room.report(id).heading.assignment.due == thursday

    tab.click("Add pupils")
    tab.click("Add")
    expect tab.has_text(css("dialog"), "Choose at least one pupil.")
    tab.click("Those whose trouble begins here")
    expect tab.texts(css(".chip")) == ["Bo ×"]
    tab.click("Add")
    tab.click("Take Ann off")
    tab.click("Take off")
    expect tab.texts(css("tbody a")) == ["Bo"]

    tab.click("More")
    tab.click("Delete the assignment")
    tab.click("Delete")
    expect tab.is_visible("There are no assignments yet.")
  })
}

test "an assignment that's left with no pupils stays, and says so" with scenarios, test_tabs {
  play(() => {
    room = two_skill_room()
    _ = room.new_pupil("Ann")
    room.take_off(room.assign(skill_a, 2, ["Ann"]), "Ann")
    tab = open_class(room, "assignments")
    expect rows(tab) == ["A | 2 right answers | Mar 5, 2027, 12:00 AM | 0 of 0 done"]
    tab.click("A")
    expect tab.is_visible("Nobody has this assignment.")
  })
}

test "who is late follows the due time as it now stands" with scenarios, test_tabs {
  set_time_limit(2m)
  play(() => {
    room = two_skill_room()
    (ann, bo, _) = (room.new_pupil("Ann"), room.new_pupil("Bo"), room.new_pupil("Cy"))
    due = tuesday + 15h
    id = room.assign(skill_a, 1, ["Ann", "Bo", "Cy"], due: due)
    wait_until(due - 1m)
    ann.practice(skill_a, "v")
    wait_until(due + 1m)
    expect room.counts(id)
      == ["Bo: Overdue, 0 right of 0", "Cy: Overdue, 0 right of 0", "Ann: Done, 1 right of 1"]

    wait_until(due + 30m)
    bo.practice(skill_a, "v")
    tab = open_assignment(room, id)
    expect rows(tab)[2] == "Bo | Done late | 1 | 1 | Mar 2, 2027, 3:30 PM |  | "
    expect tab.has_text(css("[role=tabpanel] hgroup"), "2 of 3 done")
    tab.click("Change the due time")
    tab.type("Due", "2027-03-02T15:15")
    tab.click("Save")
    expect tab.has_text(css("dialog"), "Choose a due time that's in the future.")
    tab.type("Due", "2027-03-03T15:00")
    tab.click("Save")
    expect room.report(id).heading.assignment.due == wednesday + 15h
    expect rows(tab) == [
      "Cy | Not started | 0 | 0 |  |  | ",
      "Ann | Done | 1 | 1 | Mar 2, 2027, 2:59 PM |  | ",
      "Bo | Done | 1 | 1 | Mar 2, 2027, 3:30 PM |  | ",
    ]
  })
}

test "a due time that's far in the future can be shown" with scenarios, test_tabs {
  play(() => {
    room = two_skill_room()
    ann = room.new_pupil("Ann")
    id = room.assign(skill_a, 2, ["Ann"], due: friday + 24h * 365 * 7_900)
    expect open_assignment(room, id).has_text(css("[role=tabpanel] hgroup"), ", 9921, ")
    expect ann.client.open_tab("/").has_text(css(".homework"), ", 9921, ")
  })
}

test "all five tabs fit in one row on a phone" with scenarios, test_tabs {
  set_time_limit(2m)
  play(() => {
    tab = open_class(two_skill_room(), "assignments")
    tab.resize(390, 800)
    (bar, boxes) = (tab.bounding_box(css("[role=tablist]")), tab.bounding_boxes(css("[role=tab]")))
    expect bar.x >= 0.0 and bar.x + bar.width <= 390.0 and boxes.size == 5
    expect boxes.all(it => it.y == bar.y and it.x >= bar.x and it.x + it.width <= bar.x + bar.width)
  })
}
