import test_tabs { BrowserTab, css }
import server/scenarios { becomes_true }
import ./main { play }
import ./school { Room, adding_fractions, empty_room, fractions_room, multiples, multiplying }

// Ann's trouble begins at common multiples, and Bo is stuck at multiplying. Cy has mended her
// trouble, and Di hasn't started.
fn busy_room() -> Room {
  room = fractions_room()
  room.new_pupil("Bo").practice(multiplying, "v xxx")
  room.new_pupil("Ann Lee").practice(adding_fractions, "xxx xxx vv")
  cy = room.new_pupil("Cy")
  cy.practice(multiples, "xxx vvv vvvvv")
  _ = room.new_pupil("Di")
  room
}

fn in_node(tab: BrowserTab, skill: Str, part: Str) -> List<Text> {
  tab.texts(css(".node[aria-label=\"{skill}\"] {part}"))
}

test "the diagram shows where each pupil's trouble begins" with scenarios, test_tabs {
  play(() => {
    room = busy_room()
    tab = room.teacher.open_tab("/")
    expect tab.texts(css(".class-card p, .class-card .badge"))
      == ["tess", "4 pupils · 4 skills", "2 having trouble"]
    tab.click(css(".class-card"))
    expect in_node(tab, "Adding fractions", ".names span").is_empty()
    expect in_node(tab, "Common multiples", ".names span") == ["Ann L."]
    expect in_node(tab, "Multiplying", ".names span") == ["Bo"]
    expect tab.texts(css(".stuck")) == ["Bo"]
    expect in_node(tab, "Common multiples", "small") == ["Mastered by 1 of 4"]
    expect in_node(tab, "Multiplying", "small") == ["Mastered by 0 of 4"]
    expect tab.count(css(".diagram path")) == 4 and tab.count(css("path.detour")) == 2
    expect tab.texts(css("aside a, aside small, aside .badge"))
      == ["Bo", "Multiplying", "Needs help", "Ann Lee", "Common multiples", "On a detour"]
  })
}

test "the diagram follows a pupil as she works" with scenarios, test_tabs {
  play(() => {
    room = fractions_room()
    tab = room.teacher.open_tab("/classes/{room.id}/overview")
    expect tab.has_text(css("aside"), "Nobody has joined yet.")
    ann = room.new_pupil("Ann")
    ann.practice(adding_fractions, "xxx xxx")
    expect becomes_true(15s, () => in_node(tab, "Common multiples", ".names span") == ["Ann"])
    ann.answer("vvv vvv vvv")
    expect becomes_true(15s, () => tab.is_visible("Nobody is having trouble right now."))
  })
}

test "a class that has no skills is pointed to them" with scenarios, test_tabs {
  play(() => {
    room = empty_room()
    expect room.teacher.open_tab("/classes/{room.id}/overview").is_visible("Set up skills")
  })
}

test "neither a pupil nor another teacher can see the overview" with scenarios {
  play(() => {
    room = fractions_room()
    for outsider in [room.new_pupil("ann").client, empty_room("tom").teacher] {
      expect outsider.send(Server.reports.overview(room.id)) fails e and e.kind is :not_found
    }
  })
}
