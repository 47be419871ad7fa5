// "Needs help" lasts until she mends or masters the skill, whatever becomes of its prerequisites.
import test_tabs { css }
import server/scenarios { kill, start }
import ../share/curriculum { Details }
import ./main { play }
import ./school { Room, skill_a, skill_b, two_skill_room, usual }
import ./screens { open_class }

fn Room.badges(self) -> List<Text> {
  tab = open_class(self, "overview")
  badges = tab.texts(css("aside .badge"))
  tab.close()
  badges
}

test "she still needs help once her skill has taken over a prerequisite, until she mends it"
    with scenarios, test_tabs {
  set_time_limit(2m)
  play(() => {
    room = two_skill_room()
    skill_c = room.add(Details { ..usual(:adding_fractions, [skill_b]), name: "C" })
    ann = room.new_pupil("Ann")
    ann.practice(skill_c, "xxx vvv xxx vvv")
    expect room.badges() == ["Needs help"]

    room.delete_skill(skill_b)
    ann.answer("xxx")
    expect ann.desk().trail == ["C", "A"] and room.badges() == ["Needs help"]
    kill()
    start([])
    expect ann.desk().trail == ["C", "A"] and room.badges() == ["Needs help"]

    ann.answer("vvv")
    expect ann.desk().trail == ["C"] and room.badges() == ["Needs help"]
    ann.answer("vvv")
    expect ann.desk().record.standing is :mended and room.badges().is_empty()
    ann.answer("xxx")
    expect ann.desk().trail == ["C", "A"] and room.badges() == ["On a detour"]
  })
}

test "she still needs help once her skill has been given a prerequisite, until it's deleted"
    with scenarios, test_tabs {
  set_time_limit(2m)
  play(() => {
    room = two_skill_room()
    room.set_prerequisites(skill_b, [])
    cy = room.new_pupil("Cy")
    cy.practice(skill_b, "xxx")
    expect room.badges() == ["Needs help"]

    room.set_prerequisites(skill_b, [skill_a])
    cy.answer("xxx")
    expect cy.desk().trail == ["B", "A"] and room.badges() == ["Needs help"]
    room.delete_skill(skill_b)
    expect room.badges().is_empty()
  })
}
