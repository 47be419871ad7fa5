// Putting an assignment away, and bringing it back.
import tasks
import test_tabs { BrowserTab, css }
import server/scenarios { TestClient, becomes_true, kill, start, wait }
import ../share/problem { by_hand }
import ./account { signed_in }
import ./assignments
import ./main { play }
import ./reports
import ./school {
  Pupil, Room, friday, skill_a, skill_b, thursday, tuesday, two_skill_room, wait_until, wednesday,
}
import ./screens {
  check, listed_homework, offered, offered_to, open_assignment, open_class, open_practice, rows,
}
import ./skills

// ## The calls

fn is_away(room: Room, id: Str) -> Bool { room.report(id).heading.assignment.is_away }

test "only its teacher or an admin can put an assignment away or bring it back" with scenarios {
  play(() => {
    (room, other) = (two_skill_room(), two_skill_room("tom"))
    ann = room.new_pupil("Ann")
    _ = ann.also_in(other)
    id = room.assign(skill_a, 1, ["Ann"])
    allowed: TestClient = each(room.teacher, signed_in("admin"))
    for wanted in [true, false] {
      before = room.report(id)
      for outsider in [ann.client, other.teacher] {
        for class_id in [room.id, other.id] {
          expect outsider.post_call(Server.assignments.set_away(class_id, id, wanted)).status()
            == 404
        }
      }

      expect room.report(id) == before
      allowed.send(Server.assignments.set_away(room.id, id, wanted))
      expect is_away(room, id) == wanted and ann.homework().is_empty() == wanted
    }
  })
}

test "an assignment that has been deleted can't be put away or brought back" with scenarios {
  play(() => {
    room = two_skill_room()
    ann = room.new_pupil("Ann")
    id = room.assign(skill_a, 1, ["Ann"])
    if each(false, true) { room.put_away(id) }
    room.teacher.send(Server.assignments.delete(room.id, room.terms(id)))
    expect room.put_away(id) fails e and e.message == "That assignment has been deleted."
    expect room.bring_back(id) fails e and e.message == "That assignment has been deleted."
    expect room.teacher.send(Server.assignments.list(room.id)).is_empty()
    expect ann.homework().is_empty()
  })
}

test "putting an assignment away twice, or bringing it back twice, is the same as once"
    with scenarios {
  play(() => {
    room = two_skill_room()
    ann = room.new_pupil("Ann")
    id = room.assign(skill_a, 2, ["Ann"])
    ann.practice(skill_a, "xv")
    before = room.report(id)
    for _ in 0..2 {
      room.put_away(id)
      expect is_away(room, id)
    }

    for _ in 0..2 {
      room.bring_back(id)
      expect room.report(id) == before
    }
  })
}

test "her answers still count while an assignment is away, and she's told nothing of it"
    with scenarios {
  play(() => {
    room = two_skill_room()
    ann = room.new_pupil("Ann")
    id = room.assign(skill_a, 2, ["Ann"])
    ann.practice(skill_a, "")
    first = ann.desk().question
    expect ann.submit(first, by_hand(first.problem)).credit.first is not none
    room.put_away(id)
    expect ann.desk().homework is none

    // The first is a repeat, and the second finishes the assignment.
    for question in [first, ann.desk().question] {
      credit = ann.submit(question, by_hand(question.problem)).credit
      expect credit.first is none and credit.finished_count == 0
    }

    expect ann.homework().is_empty() and room.counts(id) == ["Ann: Done, 2 right of 2"]
    room.bring_back(id)
    expect ann.homework() == ["A: Done, 2 of 2"]
  })
}

test "her answer counts once when it races two calls that put her assignment away" with scenarios {
  set_time_limit(2m)
  play(() => {
    room = two_skill_room()
    ann = room.new_pupil("Ann")
    id = room.assign(skill_a, 2, ["Ann"])
    ann.practice(skill_a, "")
    question = ann.desk().question
    simulate(only: [], () => {
      _ = tasks.map_index(3, i => {
        if i == 0 { _ = ann.submit(question, by_hand(question.problem)) } else { room.put_away(id) }
      })
    })

    expect ann.homework().is_empty() and room.counts(id) == ["Ann: Started, 1 right of 1"]
  })
}

// ## The screens

const away_notice = "This assignment is put away, so its pupils don't see it."

test "a teacher puts an assignment away, finds it folded away, and brings it back"
    with scenarios, test_tabs {
  set_time_limit(2m)
  play(() => {
    room = two_skill_room()
    _ = room.new_pupil("Ann")
    id = room.assign(skill_a, 2, ["Ann"])
    tab = open_assignment(room, id)
    expect not tab.is_visible(away_notice) and not tab.is_visible("Bring back")
    tab.click("Put away")
    expect tab.is_visible(away_notice) and not tab.is_visible("Put away")
    expect rows(tab) == ["Ann | Not started | 0 | 0 |  |  | "]

    tab.click("All assignments")
    expect tab.is_visible("Every assignment has been put away.") and not tab.is_visible("A")
    tab.click("Put away (1)")
    expect rows(tab) == ["A | 2 right answers | Mar 5, 2027, 12:00 AM | 0 of 1 done"]
    tab.click("A")
    tab.click("Bring back")
    expect not tab.is_visible(away_notice) and tab.is_visible("Put away")

    tab.click("All assignments")
    expect tab.count(css("details")) == 0
    expect rows(tab) == ["A | 2 right answers | Mar 5, 2027, 12:00 AM | 0 of 1 done"]
  })
}

fn shows_no_assignment(home: BrowserTab) -> Bool {
  home.count(css(".homework")) == 0
    and not home.screen().contains("Assignments")
    and not home.screen().contains("Finished")
}

fn expect_put_away(room: Room, ann: Pupil, bo: Pupil) {
  homes = [ann, bo].map(pupil => pupil.client.open_tab("/"))
  for home in homes {
    expect shows_no_assignment(home)
    expect offered(home) == ["Your teacher would like you to practice", "B"]
    home.close()
  }

  tab = open_class(room, "assignments")
  expect tab.texts(css("tbody td")).is_empty()
  tab.click("Put away (1)")
  expect rows(tab) == ["A | 2 right answers | Mar 2, 2027, 3:00 PM | 1 of 2 done"]
  tab.click("A")
  expect tab.is_visible(away_notice)
  expect rows(tab)
    == ["Bo | Overdue | 1 | 1 |  |  | ", "Ann | Done | 2 | 2 | Mar 1, 2027, 9:00 AM |  | "]
  tab.close()
}

test "an overdue assignment is put away, and then brought back and finished late"
    with scenarios, test_tabs {
  set_time_limit(3m)
  play(() => {
    room = two_skill_room()
    (ann, bo) = (room.new_pupil("Ann"), room.new_pupil("Bo"))
    room.teacher.send(Server.skills.set_focus(room.id, skill_b))
    id = room.assign(skill_a, 2, ["Ann", "Bo"], due: tuesday + 15h)
    ann.practice(skill_a, "vv")
    bo.practice(skill_a, "v")
    wait_until(wednesday + 9h)
    overdue: List<Text> = ["A | Due Mar 2, 2027, 3:00 PM | 1 of 2 | Overdue"]
    home = bo.client.open_tab("/")
    expect listed_homework(home) == overdue and offered(home) == ["Your next assignment", "A"]

    tab = open_assignment(room, id)
    tab.click("Put away")
    expect becomes_true(3s, () => shows_no_assignment(home))
    expect offered(home) == ["Your teacher would like you to practice", "B"]
    expect_put_away(room, ann, bo)
    kill()
    start([])
    expect_put_away(room, ann, bo)

    tab.click("Bring back")
    tab.click("All assignments")
    expect not tab.screen().contains("Put away")
    expect becomes_true(15s, () => listed_homework(home) == overdue)
    expect offered(home) == ["Your next assignment", "A"]
    expect ann.client.open_tab("/").is_visible("Finished (1)")
    bo.answer("v")
    expect room.counts(id) == ["Ann: Done, 2 right of 2", "Bo: Done late, 2 right of 2"]
    expect becomes_true(3s, () => tab.is_visible("2 of 2 done"))
  })
}

test "assignments that are put away keep their order, there and when they're back"
    with scenarios, test_tabs {
  set_time_limit(2m)
  play(() => {
    room = two_skill_room()
    cy = room.new_pupil("Cy")
    x = room.assign(skill_a, 1, ["Cy"], due: thursday + 15h)
    _ = room.assign(skill_b, 2, ["Cy"], due: friday + 15h)
    z = room.assign(skill_a, 3, ["Cy"], due: thursday + 15h)
    all_three: List<Text> = [
      "A | Due Mar 4, 2027, 3:00 PM | 0 of 1 | Not started",
      "A | Due Mar 4, 2027, 3:00 PM | 0 of 3 | Not started",
      "B | Due Mar 5, 2027, 3:00 PM | 0 of 2 | Not started",
    ]

    home = cy.client.open_tab("/")
    expect listed_homework(home) == all_three
    for id in [z, x] { room.put_away(id) }
    expect becomes_true(3s, () => listed_homework(home) == [all_three[2]])
    expect offered(home) == ["Your next assignment", "B"]

    tab = open_class(room, "assignments")
    expect rows(tab) == ["B | 2 right answers | Mar 5, 2027, 3:00 PM | 0 of 1 done"]
    tab.click("Put away (2)")
    expect tab.texts(css("details td:nth-child(2)")) == ["3 right answers", "1 right answer"]

    for id in [z, x] { room.bring_back(id) }
    expect becomes_true(3s, () => listed_homework(home) == all_three)
    expect offered(home) == ["Your next assignment", "A"]
    expect tab.texts(css("td:nth-child(2)"))
      == ["2 right answers", "3 right answers", "1 right answer"]
  })
}

test "an assignment's due time and pupils can be changed while it's away"
    with scenarios, test_tabs {
  set_time_limit(2m)
  play(() => {
    room = two_skill_room()
    (ann, di) = (room.new_pupil("Ann"), room.new_pupil("Di"))
    id = room.assign(skill_a, 2, ["Ann"], due: tuesday + 15h)
    tab = open_assignment(room, id)
    tab.click("Put away")
    tab.click("Change the due time")
    tab.type("Due", "2027-03-05T15:00")
    tab.click("Save")
    tab.click("Add pupils")
    tab.click("Everyone")
    tab.click("Add")
    tab.click("Take Ann off")
    tab.click("Take off")
    expect tab.is_visible(away_notice)
    (anns, dis) = (ann.client.open_tab("/"), di.client.open_tab("/"))
    expect shows_no_assignment(anns) and shows_no_assignment(dis)

    tab.click("Bring back")
    expect becomes_true(3s, () => not shows_no_assignment(dis))
    expect listed_homework(dis) == ["A | Due Mar 5, 2027, 3:00 PM | 0 of 2 | Not started"]
    expect shows_no_assignment(anns)
  })
}

test "putting an assignment away leaves a pupil on her detour, with the same problem"
    with scenarios, test_tabs {
  set_time_limit(2m)
  play(() => {
    room = two_skill_room()
    bo = room.new_pupil("Bo")
    id = room.assign(skill_b, 2, ["Bo"])
    bo.practice(skill_b, "xxx")
    (desk, work) = (bo.desk(), bo.client.send(Server.reports.work(room.id, none)))
    expect desk.trail == ["B", "A"]
    for is_away in [true, false] {
      room.teacher.send(Server.assignments.set_away(room.id, id, is_away))
      expect bo.desk() == desk and bo.client.send(Server.reports.work(room.id, none)) == work
      expect offered_to(bo) == ["On your way back to B", "A"]
      expect room.counts(id) == ["Bo: Started, 0 right of 3"]
    }
  })
}

test "assignments that are away are among the class's 100, and go with their skill"
    with scenarios, test_tabs {
  set_time_limit(3m)
  play(() => {
    room = two_skill_room()
    _ = room.new_pupil("Ann")
    (in_a, in_b) = (room.plan(skill_a, 1, ["Ann"]), room.plan(skill_b, 1, ["Ann"]))
    plans = List.filled(2, in_a) + List.filled(98, in_b)
    ids = plans.map(plan => room.teacher.send(Server.assignments.set(room.id, plan)))
    for id in ids[1..42] { room.put_away(id) }
    expect room.assign(skill_b, 1, ["Ann"]) fails e
      and e.message == "A class can have up to 100 assignments."

    tab = open_class(room, "skills")
    tab.click("Delete A")
    expect tab.has_text(css("dialog"), "Its 2 assignments will be deleted too.")
    tab.click("Delete")
    tab.click("Assignments")
    expect tab.texts(css("tbody a")) == List.filled(58, "B")
    tab.click("Put away (40)")
    expect tab.texts(css("details tbody a")) == List.filled(40, "B")
  })
}

test "an assignment is put away from two tabs, and bringing it back once is enough"
    with scenarios, test_tabs {
  set_time_limit(2m)
  play(() => {
    room = two_skill_room()
    ann = room.new_pupil("Ann")
    id = room.assign(skill_a, 1, ["Ann"])
    both = [open_assignment(room, id), open_assignment(room, id)]

    // The first tab's request is held up, so the second still offers to put it away.
    both[0].set_network(:late_request(5s), only: "/_calls/assignments/set_away")
    for tab in both { tab.click("Put away") }
    wait(10s)
    both[0].set_network(:ok)
    for tab in both {
      expect tab.is_visible(away_notice) and tab.count(css("[role=alert]")) == 0
    }

    both[0].click("Bring back")
    expect ann.homework() == ["A: Not started, 0 of 1"]
    expect becomes_true(3s, () => both[1].is_visible("Put away"))
  })
}

test "her next answer takes a put-away assignment off her screen, and isn't said to finish it"
    with scenarios, test_tabs {
  play(() => {
    room = two_skill_room()
    ann = room.new_pupil("Ann")
    id = room.assign(skill_a, 1, ["Ann"])
    _ = room.assign(skill_a, 3, ["Ann"])
    ann.practice(skill_a, "")
    tab = open_practice(ann)
    expect tab.texts(css(".goal span")) == ["Assignment: 0 of 1"]
    room.put_away(id)
    check(tab, by_hand(ann.desk().question.problem))
    expect tab.texts(css(".goal span")) == ["Assignment: 1 of 3"]
    expect tab.count(css(".news")) == 0
    tab.click("Next problem")
    expect tab.texts(css(".goal span")) == ["Assignment: 1 of 3"]
  })
}
