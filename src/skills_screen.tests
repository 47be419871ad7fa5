import calls
import test_tabs { BrowserTab, css }
import server/scenarios
import ../share/curriculum { Skill, SkillId }
import ./main { play }
import ./school { Room, empty_room, equivalents, fractions_room, multiples, usual }
import ./skills
import ./assignments
import ./screens { open_class }

fn prerequisites_of(room: Room, name: Str) -> List<Text> {
  room.curriculum().names_of(room.skill(room.skill_id(name)).prerequisites)
}

test "a teacher starts from the ready-made set" with scenarios, test_tabs {
  play(() => {
    room = empty_room()
    tab = open_class(room, "skills")
    tab.click("Use the ready-made set")
    expect tab.count(css("td strong")) == 10
    expect tab.is_visible("Adding like fractions, Common multiples, Equivalent fractions")
  })
}

test "a teacher adds a skill, after a mistake in its range" with scenarios, test_tabs {
  play(() => {
    room = fractions_room()
    tab = open_class(room, "skills")
    tab.click("New skill")
    tab.type("Kind of problem", "Subtracting fractions")
    expect tab.value("Name") == "Subtracting fractions" and tab.value("Largest") == "8"
    expect tab.count(css(".samples li")) == 3
    tab.type("Skills that come first", "adding")
    tab.click(css("[role=option]", text: "Adding fractions"))
    tab.type("Largest", "31")
    tab.click("Add skill")
    expect tab.has_text(css("dialog"), "Choose two different numbers from 2 to 30")
    tab.type("Largest", "12")
    tab.click("Add skill")
    expect tab.is_visible("Denominators from 2 to 12")
    expect prerequisites_of(room, "Subtracting fractions") == ["Adding fractions"]
  })
}

test "a teacher edits, stars and deletes a skill" with scenarios, test_tabs {
  play(() => {
    room = fractions_room()
    tab = open_class(room, "skills")
    tab.click("Edit Common multiples")
    tab.type("Name", "Multiples")
    tab.type("Skills that come first", "fractions")
    expect tab.texts(css("[role=option]")) == ["Equivalent fractions"]
    tab.click(css("[role=option]"))
    tab.click("Save")
    expect tab.is_visible("Multiplying, Equivalent fractions")

    tab.click("Ask the class to practice Multiples")
    expect room.teacher.send(Server.skills.list(room.id)).focus == multiples
    tab.click("Delete Multiplying")
    tab.click("Delete")
    expect tab.texts(css("td strong")) == ["Equivalent fractions", "Multiples", "Adding fractions"]
    expect room.skill(multiples).prerequisites == [equivalents]
  })
}

test "a prerequisite that's deleted elsewhere can be taken off a new skill"
    with scenarios, test_tabs {
  set_time_limit(2m)
  play(() => {
    room = fractions_room()
    tab = open_class(room, "skills")
    tab.click("New skill")
    tab.type("Skills that come first", "equivalent")
    tab.click(css("[role=option]"))
    room.delete_skill(equivalents)
    tab.click("Add skill")
    expect tab.has_text(css("dialog"), "One of the skills that come first has been deleted.")
    tab.click("Remove: A deleted skill")
    tab.click("Add skill")
    expect prerequisites_of(room, "Adding").is_empty()
  })
}

test "a deleted prerequisite can be taken off when there's no other to choose"
    with scenarios, test_tabs {
  set_time_limit(2m)
  play(() => {
    room = empty_room()
    only_skill = room.add(usual(:multiplication, []))
    tab = open_class(room, "skills")
    tab.click("New skill")
    tab.type("Skills that come first", "multiplying")
    tab.click(css("[role=option]"))
    room.delete_skill(only_skill)
    scenarios.wait(15s)
    tab.click("Remove: A deleted skill")
    tab.click("Add skill")
    expect prerequisites_of(room, "Adding").is_empty()
  })
}

type Change = renamed | moved_above | deleted

test "the editor sends just the prerequisites that it shows, whatever has become of them"
    with scenarios, test_tabs {
  set_time_limit(2m)
  play(() => {
    room = fractions_room()
    tab = open_class(room, "skills")
    tab.click("Edit Common multiples")
    tab.type("Skills that come first", "equivalent")
    tab.click(css("[role=option]"))
    match each(Change.all) {
      :renamed => room.rename(equivalents, "Scaling")
      :moved_above => room.set_prerequisites(equivalents, [multiples])
      :deleted => room.delete_skill(equivalents)
    }

    scenarios.wait(15s)
    tab.click("Remove: Multiplying")
    tab.click(css("dialog [aria-label^=\"Remove\"]"))
    tab.click("Save")
    expect room.skill(multiples).prerequisites.is_empty()
  })
}

test "deleting a skill deletes just as many assignments as it warned of" with scenarios, test_tabs {
  play(() => {
    room = fractions_room()
    _ = room.new_pupil("Ann")
    (kept, _) = (room.assign(equivalents, 1, ["Ann"]), room.assign(multiples, 1, ["Ann"]))
    tab = open_class(room, "skills")
    tab.click("Delete Multiplying")
    expect not tab.has_text(css("dialog"), "assignment")
    tab.click("Cancel")

    tab.click("Delete Common multiples")
    expect tab.has_text(css("dialog"), "Its 1 assignment will be deleted too.")
    _ = room.assign(multiples, 2, ["Ann"])
    scenarios.wait(15s)
    tab.click("Delete")
    expect tab.has_text(css("body"), "assignments have just changed, so it hasn't been deleted.")

    tab.click("Delete Common multiples")
    expect tab.has_text(css("dialog"), "Its 2 assignments will be deleted too.")
    tab.click("Delete")
    expect room.teacher.send(Server.assignments.list(room.id)).map(it => it.id) == [kept]
  })
}

fn open_ready_made() -> (Room, BrowserTab) {
  room = empty_room()
  tab = open_class(room, "skills")
  tab.click("Use the ready-made set")
  (room, tab)
}

fn delete(tab: BrowserTab, name: Str) {
  tab.click("Delete {name}")
  tab.click("Delete")
}

fn is_listed(tab: BrowserTab, name: Str) -> Bool { tab.texts(css("td strong")).has(name) }

const has_changed = "this has changed since you"

test "one deletion after another goes at the first try" with scenarios, test_tabs {
  set_time_limit(2m)
  play(() => {
    (room, tab) = open_ready_made()
    for name in ["Adding", "Subtracting", "Multiplying", "Dividing"] {
      delete(tab, name)
      expect not is_listed(tab, name)
      scenarios.wait(15s)
    }

    left = room.curriculum()
    expect left.skills.size == 6 and tab.count(css("td strong")) == 6
    expect prerequisites_of(room, "Simplifying fractions") == ["Equivalent fractions"]
    expect prerequisites_of(room, "Subtracting fractions") == ["Adding fractions"]
  })
}

test "a skill that changes after Delete is pressed stays, until it's pressed again"
    with scenarios, test_tabs {
  set_time_limit(2m)
  play(() => {
    (room, tab) = open_ready_made()
    tab.click("Delete Dividing")
    room.set_range(room.skill_id("Dividing"), 3, 6)
    scenarios.wait(each(0s, 15s))
    tab.click("Delete")
    expect tab.has_text(css("body"), has_changed) and is_listed(tab, "Dividing")
    delete(tab, "Dividing")
    expect not is_listed(tab, "Dividing")
  })
}

// Each number picks one of the skills that are left.
type Elsewhere = nothing | set_range(u8) | delete(u8) | assign(u8)
data Deletion { before: Elsewhere, is_heard: Bool, pick: u8, meanwhile: Elsewhere }
type Deletions = List<Deletion> where it.size <= 3

fn pick_skill(room: Room, pick: u8) -> Skill {
  left = room.curriculum().skills
  left[Int(pick) % left.size]
}

fn assignment_count(room: Room, id: SkillId) -> Int {
  room.teacher.send(Server.assignments.list(room.id)).count(it => it.assignment.skill == id)
}

fn change_elsewhere(room: Room, change: Elsewhere, spared: SkillId) {
  match change {
    :nothing => {}
    :set_range(pick) => {
      skill = pick_skill(room, pick)
      room.set_range(skill.id, skill.recipe.low, skill.recipe.high + 1)
    }
    :delete(pick) => {
      id = pick_skill(room, pick).id
      if id != spared { room.delete_skill(id, warned_of: assignment_count(room, id)) }
    }
    :assign(pick) => _ = room.assign(pick_skill(room, pick).id, 1, ["Ann"])
  }
}

fn try_deletions(deletions: [Deletion]) {
  play(() => {
    (room, tab) = open_ready_made()
    _ = room.new_pupil("Ann")
    for deletion in deletions {
      Skill { id, name, .. } = pick_skill(room, deletion.pick)
      change_elsewhere(room, deletion.before, spared: id)
      if deletion.is_heard { scenarios.wait(15s) }
      at_press = (room.skill(id), assignment_count(room, id))
      tab.click("Delete {name}")
      expect tab.has_text(css("dialog"), "Its {at_press.1} assignment") == (at_press.1 > 0)
      change_elsewhere(room, deletion.meanwhile, spared: id)
      if deletion.is_heard { scenarios.wait(15s) }
      is_changed = (room.skill(id), assignment_count(room, id)) != at_press
      tab.click("Delete")
      expect is_listed(tab, name) == is_changed
      scenarios.wait(1s)
    }
  })
}

test "a deletion is refused just when the skill has changed since Delete was pressed" (
  deletions: Deletions,
) with scenarios, test_tabs {
  set_time_limit(5m)
  try_deletions(deletions)
}

test "only a change after Delete is pressed refuses it, whether or not the page has heard"
    with scenarios, test_tabs {
  set_time_limit(2m)

  // These pick Subtracting, which rests on Adding.
  change = each<Elsewhere>(:set_range(1), :delete(0), :assign(1))
  (before, meanwhile) = each((change, Elsewhere.nothing), (Elsewhere.nothing, change))
  try_deletions([Deletion { before, is_heard: each(false, true), pick: 1, meanwhile }])
}
