import test_tabs { css }
import server/scenarios { becomes_true }
import ./main { play }
import ./school {
  adding_fractions, empty_room, equivalents, fractions_room, multiples, multiplying,
}
import ./skills

test "a pupil is offered the next skill, her teacher's choice, or her detour"
    with scenarios, test_tabs {
  play(() => {
    room = fractions_room()
    ann = room.new_pupil("ann")
    ann.practice(multiplying, "vvvvv")
    tab = ann.client.open_tab("/")
    expect tab.texts(css(".next-up p, .next-up h3")) == ["Try this next", "Common multiples"]

    ann.practice(equivalents, "")
    tab.reload()
    expect tab.texts(css(".next-up p, .next-up h3")) == ["Carry on with", "Equivalent fractions"]

    room.teacher.send(Server.skills.set_focus(room.id, adding_fractions))
    expect becomes_true(15s, () => tab.is_visible("Your teacher would like you to practice"))
    tab.click("Let's go")
    ann.answer("xxx")
    tab.visit("/")
    expect tab.texts(css(".next-up p, .next-up h3"))
      == ["On your way back to Adding fractions", "Common multiples"]
    expect tab.texts(css(".skill-tile .badge"))
      == ["Mastered", "Not started", "Not started", "Tricky"]
    expect tab.count(css(".skill-tile[disabled]")) == 3
  })
}

test "a pupil who has mastered everything can still practice" with scenarios, test_tabs {
  play(() => {
    ann = fractions_room().new_pupil("ann")
    for skill in [multiplying, multiples, equivalents, adding_fractions] {
      ann.practice(skill, "vvvvv")
    }

    tab = ann.client.open_tab("/")
    expect tab.is_visible("You've mastered every skill. Well done!")
    tab.click(css(".skill-tile strong", text: "Multiplying"))
    expect ann.desk().trail == ["Multiplying"]
  })
}

test "a pupil joins a second class, which has no skills yet" with scenarios, test_tabs {
  play(() => {
    tab = fractions_room().new_pupil("ann").client.open_tab("/")
    tab.click("Join another class")
    tab.type("Class code", empty_room("tom").code())
    tab.click("Join")
    expect tab.texts(css("h2")) == ["Room of tom", "Room of tess"]
    expect tab.is_visible("Your teacher is still getting things ready.")
  })
}
