// The cases that the owner gave for assignments. The refusals are in assignments.tests, and what
// classmates can't tell is in access.tests too.
import test_tabs { css }
import server/scenarios { becomes_true, kill, start }
import ../share/problem { by_hand }
import ./assignment_screens { fill_in }
import ./assignments
import ./home
import ./main { play }
import ./practice
import ./pupils
import ./reports
import ./school {
  Pupil, friday, skill_a, skill_b, thursday, tuesday, two_skill_room, wait_until, wednesday,
}
import ./screens { check, offered_to, open_assignment, open_class, open_practice, rows }
import ./skills

test "only her answers from being given it until she finishes count" with scenarios, test_tabs {
  set_time_limit(2m)
  play(() => {
    room = two_skill_room()
    (ann, _) = (room.new_pupil("Ann"), room.new_pupil("Bo"))
    ann.practice(skill_a, "vvvv")
    id = room.assign(skill_a, 3, ["Ann", "Bo"])
    tab = open_class(room, "assignments")
    expect room.counts(id) == ["Ann: Not started, 0 right of 0", "Bo: Not started, 0 right of 0"]

    ann.answer("vx")
    question = ann.desk().question
    for _ in 0..2 { _ = ann.submit(question, by_hand(question.problem)) }
    expect ann.submit(ann.desk().question, "x") fails e and e.message.starts_with("Write a number")
    expect ann.homework() == ["A: Started, 2 of 3"]
    expect room.counts(id)[0] == "Ann: Started, 2 right of 3"

    hers = open_practice(ann)
    check(hers, by_hand(ann.desk().question.problem))
    expect hers.is_visible("You've finished an assignment!")
    expect becomes_true(3s, () => tab.is_visible("1 of 2 done"))
    expect room.counts(id) == ["Bo: Not started, 0 right of 0", "Ann: Done, 3 right of 4"]

    finished = room.report(id).entries[1].tally
    ann.answer("xv")
    kill()
    start([])
    expect room.report(id).entries[1].tally == finished
    expect room.counts(id) == ["Bo: Not started, 0 right of 0", "Ann: Done, 3 right of 4"]
  })
}

test "answers on a detour count in their own skill, and finishing doesn't end it"
    with scenarios, test_tabs {
  set_time_limit(2m)
  play(() => {
    room = two_skill_room()
    bo = room.new_pupil("Bo")
    (in_b, in_a) = (room.assign(skill_b, 2, ["Bo"]), room.assign(skill_a, 2, ["Bo"]))
    bo.practice(skill_b, "v xxx")
    expect offered_to(bo) == ["On your way back to B", "A"]
    expect rows(open_assignment(room, in_b)) == ["Bo | Started | 1 | 4 |  | B On a detour | "]
    bo.answer("vv")
    expect room.counts(in_a) == ["Bo: Done, 2 right of 2"] and bo.desk().trail == ["B", "A"]
    bo.answer("v")
    expect room.counts(in_b) == ["Bo: Started, 1 right of 4"] and bo.desk().trail == ["B"]
    bo.answer("v")
    expect room.counts(in_b) == ["Bo: Done, 2 right of 5"]
  })
}

test "who is late follows the due time as it now stands" with scenarios, test_tabs {
  set_time_limit(2m)
  play(() => {
    room = two_skill_room()
    (ann, bo, _) = (room.new_pupil("Ann"), room.new_pupil("Bo"), room.new_pupil("Cy"))
    due = tuesday + 15h
    id = room.assign(skill_a, 1, ["Ann", "Bo", "Cy"], due: due)
    wait_until(due - 1m)
    ann.practice(skill_a, "v")
    wait_until(due + 1m)
    expect room.counts(id)
      == ["Bo: Overdue, 0 right of 0", "Cy: Overdue, 0 right of 0", "Ann: Done, 1 right of 1"]

    wait_until(due + 30m)
    bo.practice(skill_a, "v")
    tab = open_assignment(room, id)
    expect rows(tab)[2] == "Bo | Done late | 1 | 1 | Mar 2, 2027, 3:30 PM |  | "
    expect tab.has_text(css("[role=tabpanel] hgroup"), "2 of 3 done")
    tab.click("Change the due time")
    tab.type("Due", "2027-03-02T15:15")
    tab.click("Save")
    expect tab.has_text(css("dialog"), "Choose a due time that's in the future.")
    tab.type("Due", "2027-03-03T15:00")
    tab.click("Save")
    expect room.report(id).heading.assignment.due == wednesday + 15h
    expect rows(tab) == [
      "Cy | Not started | 0 | 0 |  |  | ",
      "Ann | Done | 1 | 1 | Mar 2, 2027, 2:59 PM |  | ",
      "Bo | Done | 1 | 1 | Mar 2, 2027, 3:30 PM |  | ",
    ]
  })
}

test "she's offered her assignments in order, and then the starred skill"
    with scenarios, test_tabs {
  set_time_limit(2m)
  play(() => {
    room = two_skill_room()
    cy = room.new_pupil("Cy")
    cy.practice(skill_a, "vvvvv")
    room.teacher.send(Server.skills.set_focus(room.id, skill_b))
    _ = room.assign(skill_a, 2, ["Cy"], due: friday + 15h)
    cy.answer("v")
    _ = room.assign(skill_a, 2, ["Cy"], due: friday + 15h)
    _ = room.assign(skill_b, 1, ["Cy"], due: thursday + 15h)
    expect cy.client.open_tab("/").texts(css(".homework :is(strong, .number)"))
      == ["B", "0 of 1", "A", "1 of 2", "A", "0 of 2"]
    expect offered_to(cy) == ["Your next assignment", "B"]
    cy.practice(skill_b, "v")
    expect offered_to(cy) == ["Your next assignment", "A"]
    cy.practice(skill_a, "v")
    expect cy.homework() == ["B: Done, 1 of 1", "A: Done, 2 of 2", "A: Started, 1 of 2"]
    cy.answer("v")
    expect offered_to(cy) == ["Your teacher would like you to practice", "B"]
  })
}

test "the form picks the pupils of that moment, and one who is added starts from 0"
    with scenarios, test_tabs {
  set_time_limit(2m)
  play(() => {
    room = two_skill_room()
    room.new_pupil("Ann").practice(skill_a, "xxx")
    room.new_pupil("Bo").practice(skill_b, "xxx")
    tab = open_class(room, "assignments")
    fill_in(tab, "A", "5")
    tab.click("Those whose trouble begins here")
    expect tab.texts(css(".chip")) == ["Ann ×"]
    tab.click("Everyone")
    expect tab.texts(css(".chip")) == ["Ann ×", "Bo ×"]
    tab.click("Set assignment")

    id = room.teacher.send(Server.assignments.list(room.id))[0].id
    di = room.new_pupil("Di")
    di.practice(skill_a, "vv")
    expect di.homework().is_empty()
    room.add_pupils(id, ["Di"])
    expect di.homework() == ["A: Not started, 0 of 5"]
    di.answer("v")
    expect di.homework() == ["A: Started, 1 of 5"]
    room.take_off(id, "Di")
    room.add_pupils(id, ["Di"])
    expect di.homework() == ["A: Not started, 0 of 5"]
    room.teacher.send(Server.pupils.remove(room.id, room.id_of("Di")))
    expect di.also_in(room).homework().is_empty()
  })
}

test "counts outlast her older answers, and her practice outlasts an assignment"
    with scenarios, test_tabs {
  set_time_limit(3m)
  play(() => {
    room = two_skill_room()
    ann = room.new_pupil("Ann")
    (_, in_b) = (room.assign(skill_a, 50, ["Ann"]), room.assign(skill_b, 1, ["Ann"]))
    ann.practice(skill_a, "v".repeat(10))
    ann.practice(skill_b, "v".repeat(200))
    expect ann.homework() == ["A: Started, 10 of 50", "B: Done, 1 of 1"]
    expect room.counts(in_b) == ["Ann: Done, 1 right of 1"]

    tab = open_class(room, "skills")
    tab.click("Delete A")
    expect tab.has_text(css("dialog"), "Its 1 assignment will be deleted too.")
    tab.click("Delete")
    expect ann.homework() == ["B: Done, 1 of 1"]

    (desk, work) = (ann.desk(), ann.client.send(Server.reports.work(room.id, none)))
    expect work.attempts.count(it => it.skill == "B") == 200 and desk.record.standing is :mastered
    room.teacher.send(Server.assignments.delete(room.id, room.terms(in_b)))
    expect ann.homework().is_empty()
    expect ann.desk() == desk and ann.client.send(Server.reports.work(room.id, none)) == work
  })
}

// The replies to every query about her work that a pupil may call.
fn all_sent_to(pupil: Pupil) -> List<Text> {
  [
    pupil.client.post_call(Server.home.courses()).body,
    pupil.client.post_call(Server.practice.desk(pupil.class_id)).body,
    pupil.client.post_call(Server.reports.work(pupil.class_id, none)).body,
  ]
}

test "nothing that a pupil is sent changes with a classmate's assignments" with scenarios {
  play(() => {
    room = two_skill_room()
    (ann, bo, cy) = (room.new_pupil("Ann"), room.new_pupil("Bo"), room.new_pupil("Cy"))
    for pupil in [ann, cy] { pupil.practice(skill_a, "v") }
    id = room.assign(skill_a, 2, ["Ann", "Bo"])
    before = all_sent_to(ann) + all_sent_to(cy)
    for step in 0..4 {
      match step {
        0 => bo.practice(skill_a, "v")
        1 => bo.answer("v")
        2 => room.take_off(id, "Bo")
        else => _ = room.assign(skill_a, 1, ["Bo"])
      }

      expect all_sent_to(ann) + all_sent_to(cy) == before
    }
  })
}
