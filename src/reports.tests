// What the overview, the table of pupils and a pupil's report say about her work.
import test_tabs { BrowserTab, css }
import server/scenarios { becomes_true, wait }
import ./main { play }
import ./school {
  Room, adding_fractions, empty_room, equivalents, fractions_room, multiples, multiplying, skill_a,
  skill_b, two_skill_room, usual,
}
import ./screens { column, in_node, open_class, open_pupil }
import ./skills

// Ann's trouble begins at common multiples, and Bo is stuck at multiplying. Cy has mended her
// trouble, and Di hasn't started.
fn busy_room() -> Room {
  room = fractions_room()
  room.new_pupil("Bo").practice(multiplying, "v xxx")
  room.new_pupil("Ann Lee").practice(adding_fractions, "xxx xxx vv")
  cy = room.new_pupil("Cy")
  cy.practice(multiples, "xxx vvv vvvvv")
  _ = room.new_pupil("Di")
  room
}

test "the diagram shows where each pupil's trouble begins" with scenarios, test_tabs {
  play(() => {
    room = busy_room()
    tab = room.teacher.open_tab("/")
    expect tab.texts(css(".class-card p, .class-card .badge"))
      == ["tess", "4 pupils · 4 skills", "2 having trouble"]
    tab.click(css(".class-card"))
    expect in_node(tab, "Adding fractions", ".names span").is_empty()
    expect in_node(tab, "Common multiples", ".names span") == ["Ann L."]
    expect in_node(tab, "Multiplying", ".names span") == ["Bo"]
    expect tones(tab) == ["warning", "warning", "neutral", "neutral"]
    expect tab.texts(css(".stuck")) == ["Bo"]
    expect in_node(tab, "Common multiples", "small") == ["Mastered by 1 of 4"]
    expect in_node(tab, "Multiplying", "small") == ["Mastered by 0 of 4"]
    expect tab.count(css(".diagram path")) == 4 and tab.count(css("path.detour")) == 2
    expect tab.texts(css("aside a, aside small, aside .badge"))
      == ["Bo", "Multiplying", "Needs help", "Ann Lee", "Common multiples", "On a detour"]
  })
}

test "the overview sorts names whatever their case or accents, and the diagram shortens them"
    with scenarios, test_tabs {
  set_time_limit(2m)
  play(() => {
    room = two_skill_room()
    for name in ["Zoe", "émile Roux", "Mary Jo Smith", "bo"] {
      room.new_pupil(name).practice(skill_a, "xxx")
    }

    tab = open_class(room, "overview")
    expect in_node(tab, "A", ".names span") == ["bo", "émile R.", "Mary J.", "Zoe"]
    expect tab.texts(css("aside a")) == ["bo", "émile Roux", "Mary Jo Smith", "Zoe"]
  })
}

test "the diagram follows a pupil as she works" with scenarios, test_tabs {
  play(() => {
    room = fractions_room()
    tab = open_class(room, "overview")
    expect tab.has_text(css("aside"), "Nobody has joined yet.")
    ann = room.new_pupil("Ann")
    ann.practice(adding_fractions, "xxx xxx")
    expect becomes_true(15s, () => in_node(tab, "Common multiples", ".names span") == ["Ann"])
    ann.answer("vvv vvv vvv")
    expect becomes_true(15s, () => tab.is_visible("Nobody is having trouble right now."))
  })
}

test "a pupil who is stuck needs help, even with older trouble further down"
    with scenarios, test_tabs {
  play(() => {
    room = fractions_room()
    subtracting = room.add(usual(:subtracting_fractions, [adding_fractions]))
    ann = room.new_pupil("Ann")
    ann.practice(multiples, "xxx vvv")
    ann.practice(subtracting, "xxx vvv xxx vvv xxx")
    tab = open_class(room, "overview")
    expect tab.texts(css("aside a, aside small, aside .badge"))
      == ["Ann", "Common multiples", "Needs help"]
    expect in_node(tab, "Common multiples", ".stuck") == ["Ann"]
  })
}

fn tones(tab: BrowserTab) -> List<Text> {
  skills = ["Multiplying", "Common multiples", "Equivalent fractions", "Adding fractions"]
  skills.map(skill => tab.attribute(css(".node[aria-label=\"{skill}\"]"), "data-tone") else "")
}

test "both diagrams color each skill by how it's going" with scenarios, test_tabs {
  play(() => {
    room = fractions_room()
    room.teacher.send(Server.skills.set_focus(room.id, adding_fractions))
    ann = room.new_pupil("Ann")
    ann.practice(equivalents, "vvvvv")
    ann.practice(multiples, "xxx xxx")
    tab = open_class(room, "overview")
    expect tones(tab) == ["warning", "neutral", "success", "neutral"]
    expect in_node(tab, "Adding fractions", ".focus").size == 1 and tab.count(css(".focus")) == 1
    _ = room.new_pupil("Bo")
    expect becomes_true(15s, () => tones(tab)[2] == "neutral")
    tab.click(css("aside a"))
    expect tones(tab) == ["danger", "warning", "success", "neutral"]
  })
}

test "the overview of a class that has no skills points to setting them up"
    with scenarios, test_tabs {
  play(() => {
    room = empty_room()
    expect open_class(room, "overview").is_visible("Set up skills")
  })
}

test "neither a pupil nor another teacher can see the overview" with scenarios {
  play(() => {
    room = fractions_room()
    for outsider in [room.new_pupil("ann").client, empty_room("tom").teacher] {
      expect outsider.send(Server.reports.overview(room.id)) fails e and e.kind is :not_found
    }
  })
}

test "the table of pupils has each one's totals" with scenarios, test_tabs {
  play(() => {
    room = busy_room()
    wait(3h)
    tab = open_class(room, "overview")
    tab.click("Pupils")
    expect tab.texts(css(".row-link")) == ["Ann Lee", "Bo", "Cy", "Di"]
    expect column(tab, 2) == ["Multiplying", "Multiplying", "Common multiples", ""]
    expect column(tab, 3) == ["Common multiples", "Multiplying", "", ""]
    expect column(tab, 4) == ["0", "0", "1", "0"]
    expect column(tab, 5) == ["8", "4", "11", "0"]
    expect column(tab, 6) == ["2", "1", "8", "0"]
    expect column(tab, 7) == ["3 hours ago", "3 hours ago", "3 hours ago", ""]
  })
}

test "a pupil and her teacher see the same report of her work" with scenarios, test_tabs {
  play(() => {
    room = fractions_room()
    room.new_pupil("Bo").practice(multiplying, "vv")
    ann = room.new_pupil("Ann")
    ann.practice(multiples, "vx")
    _ = ann.submit(ann.desk().question, "2520")
    :least_common_multiple(a, b) = ann.submit(ann.desk().question, "2520").attempt.problem
      else panic("that's another kind of problem")
    ann.answer("v")

    (hers, teachers) = (ann.client.open_tab("/"), open_class(room, "overview"))
    hers.click("My work")
    teachers.click(css("aside a"))
    for tab in [hers, teachers] {
      expect tab.texts(css(".facts dd"))
        == ["Common multiples", "Common multiples → Multiplying", "Not the least multiple (2)"]
      expect in_node(tab, "Common multiples", "small") == ["Tricky · 1 of 4 right"]
      expect in_node(tab, "Multiplying", "small") == ["Practicing · 1 of 1 right"]
      expect tab.count(css("path.detour")) == 1
      expect column(tab, 2).size == 5 and column(tab, 2)[1..4] == ["✗ 2520", "✗ 2520", "✗ 997"]
      expect column(tab, 3)[1]
        == "It's {a * b / a.gcd(b)}. Not the least multiple. Detour to Multiplying."
      expect column(tab, 4)[..2] == ["Multiplying", "Common multiples"]
    }
  })
}

test "her report notes each turn, from a detour to mastering the skill" with scenarios, test_tabs {
  set_time_limit(2m)
  play(() => {
    room = two_skill_room()
    room.new_pupil("Ann").practice(skill_b, "xxx xxx vvv vvvvv")
    tab = open_pupil(room, "Ann")
    notes = column(tab, 3).reversed()
    expect notes.size == 14
    expect notes[2].ends_with("Detour to A.") and notes[5].ends_with("No earlier skill to go to.")
    expect notes[6..] == ["", "", "Back to B.", "", "", "Mended.", "", "Mastered."]
    expect in_node(tab, "A", "small") == ["Mended · 3 of 6 right"]
    expect in_node(tab, "B", "small") == ["Mastered · 5 of 8 right"]
    expect tab.is_visible("No trouble right now")
  })
}

test "her answers keep their skills' old names, and a deleted skill leaves her totals"
    with scenarios, test_tabs {
  set_time_limit(2m)
  play(() => {
    room = two_skill_room()
    ann = room.new_pupil("Ann")
    ann.practice(skill_a, "vvx")
    ann.practice(skill_b, "v")
    room.rename(skill_b, "C")
    ann.answer("v")
    room.delete_skill(skill_a)
    pupils = open_class(room, "pupils")
    expect column(pupils, 2) == ["C"] and column(pupils, 5) == ["2"] and column(pupils, 6) == ["2"]
    expect column(open_pupil(room, "Ann"), 4) == ["C", "B", "A", "A", "A"]
  })
}

test "My work says that a pupil who has chosen nothing has done nothing" with scenarios, test_tabs {
  set_time_limit(2m)
  play(() => {
    tab = two_skill_room().new_pupil("Ann").client.open_tab("/")
    tab.click("My work")
    expect tab.texts(css(".facts dd")) == ["No trouble right now", "Nothing yet"]
    expect tab.is_visible("No problems have been answered yet.")
  })
}

// A page that's open from an earlier release reads these.
test "a report still says has_new_lead and stuck, whatever the code calls them" with scenarios {
  play(() => {
    ann = two_skill_room().new_pupil("Ann")
    ann.practice(skill_b, "xxx xxx")
    body = ann.client.post_call(Server.reports.work(ann.class_id, none)).body
    expect body.contains(`"has_new_lead":true`) and body.contains(`"turn":"stuck"`)
  })
}

test "a pupil's work is refused to her classmates and to other teachers" with scenarios {
  play(() => {
    room = busy_room()
    asking = Server.reports.work(room.id, room.id_of("Bo"))
    for outsider in [room.new_pupil("Ed").client, empty_room("tom").teacher] {
      expect outsider.send(asking) fails e and e.message == "That class isn't one of yours."
    }
  })
}
