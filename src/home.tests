// What a pupil's home lists, and which skill it offers her.
import test_tabs { css }
import server/scenarios { becomes_true }
import ./main { play }
import ./school {
  adding_fractions, empty_room, equivalents, fractions_room, friday, multiples, multiplying,
  skill_a, skill_b, thursday, tuesday, two_skill_room, wait_until,
}
import ./screens { offered, offered_to }
import ./skills

test "a pupil is offered the next skill, her teacher's choice, or her detour"
    with scenarios, test_tabs {
  play(() => {
    room = fractions_room()
    ann = room.new_pupil("ann")
    ann.practice(multiplying, "vvvvv")
    tab = ann.client.open_tab("/")
    expect offered(tab) == ["Try this next", "Common multiples"]

    ann.practice(equivalents, "")
    tab.reload()
    expect offered(tab) == ["Carry on with", "Equivalent fractions"]

    room.teacher.send(Server.skills.set_focus(room.id, adding_fractions))
    expect becomes_true(15s, () => tab.is_visible("Your teacher would like you to practice"))
    tab.click("Let's go")
    ann.answer("xxx")
    tab.visit("/")
    expect offered(tab) == ["On your way back to Adding fractions", "Common multiples"]
    expect tab.texts(css(".skill-tile .badge"))
      == ["Mastered", "Not started", "Not started", "Tricky"]
    expect tab.count(css(".skill-tile[disabled]")) == 3
  })
}

test "a pupil who has mastered everything can still practice" with scenarios, test_tabs {
  play(() => {
    ann = fractions_room().new_pupil("ann")
    for skill in [multiplying, multiples, equivalents, adding_fractions] {
      ann.practice(skill, "vvvvv")
    }

    tab = ann.client.open_tab("/")
    expect tab.is_visible("You've mastered every skill. Well done!")
    tab.click(css(".skill-tile strong", text: "Multiplying"))
    expect ann.desk().trail == ["Multiplying"]
  })
}

test "a pupil joins a second class, which has no skills yet" with scenarios, test_tabs {
  play(() => {
    tab = fractions_room().new_pupil("ann").client.open_tab("/")
    tab.click("Join another class")
    tab.type("Class code", empty_room("tom").code())
    tab.click("Join")
    expect tab.texts(css("h2")) == ["Room of tom", "Room of tess"]
    expect tab.is_visible("Your teacher is still getting things ready.")
  })
}

test "her home lists her assignments by when they're due, and folds the finished ones away"
    with scenarios, test_tabs {
  play(() => {
    room = two_skill_room()
    ann = room.new_pupil("Ann")
    tab = ann.client.open_tab("/")
    expect tab.count(css(".homework")) == 0
    for (target, due) in [(3, friday), (1, tuesday), (2, friday), (9, thursday)] {
      _ = room.assign(skill_a, target, ["Ann"], due: due + 15h)
    }

    ann.practice(skill_a, "xv")
    expect becomes_true(3s, () => tab.is_visible("Finished (1)"))
    expect tab.texts(css(".homework .number")) == ["1 of 9", "1 of 3", "1 of 2"]
    tab.click("Finished (1)")
    expect tab.texts(css("details .homework :is(strong, small, .number, .badge)"))
      == ["A", "Due Mar 2, 2027, 3:00 PM", "1 of 1", "Done"]
  })
}

test "an assignment turns overdue while her home is open" with scenarios, test_tabs {
  play(() => {
    room = two_skill_room()
    ann = room.new_pupil("Ann")
    _ = room.assign(skill_a, 1, ["Ann"], due: tuesday)
    wait_until(tuesday - 10s)
    tab = ann.client.open_tab("/")
    expect tab.texts(css(".homework .badge")) == ["Not started"]
    expect becomes_true(15s, () => tab.texts(css(".homework .badge")) == ["Overdue"])
  })
}

test "she's offered an assignment even if she has mastered everything, and may choose otherwise"
    with scenarios, test_tabs {
  play(() => {
    room = two_skill_room()
    ann = room.new_pupil("Ann")
    for skill in [skill_a, skill_b] { ann.practice(skill, "vvvvv") }
    desk = ann.desk()
    _ = room.assign(skill_a, 1, ["Ann"])
    expect ann.desk() == desk
    tab = ann.client.open_tab("/")
    expect offered(tab) == ["Your next assignment", "A"]
    expect tab.count(css(".skill-tile[disabled]")) == 0
    tab.click("Let's go")
    expect ann.desk().trail == ["A"]
  })
}

test "she's offered her assignments in order, and then the starred skill"
    with scenarios, test_tabs {
  set_time_limit(2m)
  play(() => {
    room = two_skill_room()
    cy = room.new_pupil("Cy")
    cy.practice(skill_a, "vvvvv")
    room.teacher.send(Server.skills.set_focus(room.id, skill_b))
    _ = room.assign(skill_a, 2, ["Cy"], due: friday + 15h)
    cy.answer("v")
    _ = room.assign(skill_a, 2, ["Cy"], due: friday + 15h)
    _ = room.assign(skill_b, 1, ["Cy"], due: thursday + 15h)
    expect cy.client.open_tab("/").texts(css(".homework :is(strong, .number)"))
      == ["B", "0 of 1", "A", "1 of 2", "A", "0 of 2"]
    expect offered_to(cy) == ["Your next assignment", "B"]
    cy.practice(skill_b, "v")
    expect offered_to(cy) == ["Your next assignment", "A"]
    cy.practice(skill_a, "v")
    expect cy.homework() == ["B: Done, 1 of 1", "A: Done, 2 of 2", "A: Started, 1 of 2"]
    cy.answer("v")
    expect offered_to(cy) == ["Your teacher would like you to practice", "B"]
  })
}

test "a change that's saved reaches her open home at once" with scenarios, test_tabs {
  play(() => {
    room = two_skill_room()
    tab = room.new_pupil("Ann").client.open_tab("/")
    for skill in [skill_b, skill_a, skill_b] {
      room.teacher.send(Server.skills.set_focus(room.id, skill))
      expect becomes_true(700ms, () => tab.texts(css(".next-up h3")) == [room.skill(skill).name])
    }
  })
}
