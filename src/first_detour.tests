// Follows the example in README.md, step by step.
import test_tabs { css, open_tab }
import server/scenarios { becomes_true }
import ./account { sign_in_by_form }
import ./main { play }
import ./screens { check, in_node, run_shown }

test "the README's example goes from an empty server to a pupil's first detour, and back"
    with scenarios, test_tabs {
  set_time_limit(3m)
  play(() => {
    teacher = open_tab("/")
    sign_in_by_form(teacher, "admin@example.com", "a-password")
    teacher.type("Name of the class", "Room 5")
    teacher.click("Create class")
    teacher.click("Use the ready-made set")
    teacher.click("Overview")

    ann = open_tab("/", browser: "private window")
    ann.click("I'm new, and I have a class code")
    ann.type("Class code", teacher.texts(css(".class-code strong"))[0])
    ann.type("Your name", "Ann")
    ann.type("Choose a username", "ann")
    ann.type("Choose a password", "red fox jumps")
    ann.click("Join my class")
    ann.click(css(".skill-tile strong", text: "Adding fractions"))
    for _ in 0..2 {
      check(ann, "997")
      ann.click("Next problem")
    }

    check(ann, "997")
    expect ann.has_text(css(".verdict"), "Not quite. You wrote 997, and it's ")
    expect ann.texts(css(".news")) == [
      "Let's take a detour. A little practice at Adding like fractions should help, and then you'll come back to Adding fractions.",
    ]
    ann.click("Next problem")
    expect ann.texts(css(".trail li")) == ["Adding fractions", "Adding like fractions"]
    expect run_shown(ann) == ["0 of 3 in a row to go back up"]

    expect becomes_true(15s, () => in_node(teacher, "Adding fractions", ".names span") == ["Ann"])
    expect teacher.count(css("path.detour")) == 1
    expect teacher.texts(css("aside :is(h2, a, small, .badge)"))
      == ["Where trouble begins", "Ann", "Adding fractions", "On a detour"]

    for successes in 1..=3 {
      [a, bottom, b, _] = ann.texts(css(".fraction > span")).filter_map(text => text.to_int())
        else panic("that isn't two fractions")
      check(ann, "{a + b}/{bottom}")
      if successes < 3 { ann.click("Next problem") }
    }

    expect ann.texts(css(".news"))
      == ["Detour finished! Now it's back up to Adding fractions, where you left off."]
  })
}
