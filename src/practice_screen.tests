import test_tabs { BrowserTab, css }
import server/scenarios { wait }
import ../share/record { Pace }
import ./main { play }
import ./school {
  adding_fractions, empty_room, fractions_room, multiples, multiplying, skill_a, two_skill_room,
  usual, wrong_answer,
}
import ./screens { check, open_practice, run_shown }

// These tests work out their answers from the numbers that are drawn, as a pupil would.
fn numbers_in(tab: BrowserTab, selector: Str) -> List<Int> {
  tab.texts(css(selector)).filter_map(text => text.to_int())
}

fn product_shown(tab: BrowserTab) -> Int {
  [a, b] = numbers_in(tab, ".problem > span") else panic("that isn't a product")
  a * b
}

test "a pupil is told her mistake, takes a detour, and comes back" with scenarios, test_tabs {
  play(() => {
    ann = fractions_room().new_pupil("ann")
    ann.practice(multiples, "xx")
    tab = open_practice(ann)
    check(tab, "2520")  // Every number up to 10 goes into this.
    expect tab.is_visible("That is a multiple of both numbers, but there's a smaller one.")
    expect tab.count(css(".verdict li")) == 3
    expect tab.has_text(
      css(".news"),
      "practice at Multiplying should help, and then you'll come back to Common multiples.",
    )

    for successes in 0..3 {
      tab.click("Next problem")
      expect tab.texts(css(".trail li")) == ["Common multiples", "Multiplying"]
      expect run_shown(tab) == ["{successes} of 3 in a row to go back up"]
      check(tab, "{product_shown(tab)}")
      expect tab.count(css(".earned")) == successes + 1
    }

    expect tab.has_text(css(".news"), "back up to Common multiples")
    tab.click("Next problem")
    expect tab.texts(css(".trail li, .run")) == ["Common multiples", "0 of 5 in a row to master it"]
  })
}

test "a run of misses takes mastery away, and a run of successes then mends the skill"
    with scenarios, test_tabs {
  play(() => {
    ann = two_skill_room().new_pupil("Ann")
    ann.practice(skill_a, "vvvvvv")
    expect run_shown(open_practice(ann)) == ["Mastered, and 6 in a row"]
    ann.answer("xx")
    expect run_shown(open_practice(ann)) == ["Mastered, and 0 in a row"]
    ann.answer("x")
    expect run_shown(open_practice(ann)) == ["0 of 5 in a row to master it"]

    ann.answer("vv")
    tab = open_practice(ann)
    check(tab, "{product_shown(tab)}")
    expect tab.texts(css(".news")) == ["You're getting the hang of A!"]
    expect run_shown(tab) == ["3 of 5 in a row to master it"]
  })
}

test "a lower number for mastery applies from her next right answer" with scenarios, test_tabs {
  play(() => {
    room = two_skill_room()
    ann = room.new_pupil("Ann")
    ann.practice(skill_a, "vvvv")
    room.set_pace(Pace { successes_to_master: 3 })
    tab = open_practice(ann)
    expect run_shown(tab) == ["3 of 3 in a row to master it"]
    expect ann.desk().record.standing is :practicing
    check(tab, "{product_shown(tab)}")
    tab.click("Next problem")
    expect run_shown(tab) == ["Mastered, and 5 in a row"]
  })
}

test "a pupil who has chosen no skill is sent back to choose one" with scenarios, test_tabs {
  play(() => {
    tab = open_practice(two_skill_room().new_pupil("Ann"))
    expect tab.is_visible("Go back and choose a skill to practice.")
  })
}

test "a sum that isn't in lowest terms is right, and can be typed on the keypad"
    with scenarios, test_tabs {
  play(() => {
    ann = fractions_room().new_pupil("ann")
    ann.practice(adding_fractions, "vvvv")
    tab = open_practice(ann)
    [a, b, c, d] = numbers_in(tab, ".fraction > span") else panic("that isn't two fractions")
    sum: Text = "{2 * (a * d + c * b)}/{2 * b * d}"
    for symbol in "{sum}7".chars { tab.click(css(".keypad button", text: "{symbol}")) }
    tab.click("Erase")
    tab.click("Check")
    expect tab.is_visible("Yes, it's {sum}!")
      and tab.is_visible("You've mastered Adding fractions!")
    tab.click("Next problem")
    expect tab.value("Your answer") == "" and tab.is_focused("Your answer")
  })
}

test "the problem that's drawn is the one that's marked" with scenarios, test_tabs {
  play(() => {
    room = empty_room()
    skill = room.add(usual(each(:equivalent_fractions, :common_multiples, :common_factors), []))
    ann = room.new_pupil("ann")
    ann.practice(skill, "")
    expected: Text = match ann.desk().question.problem {
      :missing_top(start, bottom) => "{start.top} {start.bottom} = ? {bottom}"
      :least_common_multiple(a, b) => "Least common multiple of {a} and {b}"
      :greatest_common_factor(a, b) => "Greatest common factor of {a} and {b}"
      :calculate(_, _, _) => panic("the tests above solve these")
    }

    pieces = open_practice(ann).texts(css(".problem span:not(.fraction)"))
    expect pieces.join(" ") == expected
  })
}

test "what isn't a number is handed back" with scenarios, test_tabs {
  play(() => {
    ann = fractions_room().new_pupil("ann")
    ann.practice(multiplying, "")
    tab = open_practice(ann)
    check(tab, "3/")
    expect tab.is_visible("Write a number, such as 12, 3/4 or 1 1/2.")
      and tab.value("Your answer") == "3/"
  })
}

test "an answer counts once, whatever the network does" with scenarios, test_tabs {
  play(() => {
    ann = fractions_room().new_pupil("ann")
    ann.practice(multiplying, "")
    tab = open_practice(ann)
    product = product_shown(tab)
    tab.set_network(each(:lost_request(1), :lost_reply(1), :repeat(5s)))
    check(tab, "{product}")
    wait(45s)
    expect tab.is_visible("Yes, it's {product}!") and ann.desk().record.answered == 1
  })
}

test "a second tab can't answer again, or answer a problem that's been swapped"
    with scenarios, test_tabs {
  play(() => {
    ann = fractions_room().new_pupil("ann")
    ann.practice(multiplying, "")
    tab = open_practice(ann)
    product = product_shown(tab)
    ann.answer("x")
    check(tab, "{product}")
    expect tab.has_text(css(".alert"), "your first answer is the one that counts")
    expect tab.is_visible("Not quite. You wrote {wrong_answer}, and it's {product}.")

    tab.click("Next problem")
    ann.practice(multiples, "")
    check(tab, "12")
    expect tab.has_text(css("body"), "That problem was swapped for a new one")
    expect tab.texts(css("h1")) == ["Common multiples"]
  })
}

test "a pupil who is stuck is offered another skill, unless she's on a detour"
    with scenarios, test_tabs {
  play(() => {
    (ann, is_on_detour) = (fractions_room().new_pupil("ann"), each(false, true))
    if is_on_detour { ann.practice(multiples, "xxx xx") } else { ann.practice(multiplying, "xx") }
    tab = open_practice(ann)
    check(tab, wrong_answer)
    expect tab.has_text(css(".news"), "you could use a hand")
    expect tab.is_visible("Choose another skill") != is_on_detour
  })
}

test "she sees her progress on her first unfinished assignment, and is told when she finishes any"
    with scenarios, test_tabs {
  play(() => {
    room = fractions_room()
    ann = room.new_pupil("ann")
    _ = room.assign(multiples, 9, ["ann"], due: school.tuesday)
    for target in [1, 3, 3] { _ = room.assign(multiplying, target, ["ann"]) }
    _ = room.assign(multiplying, 2, ["ann"], due: school.thursday)
    ann.practice(multiplying, "")
    tab = open_practice(ann)
    steps = [
      (false, "0 of 2", "0 of 2", ""),
      (true, "0 of 2", "1 of 2", "You've finished an assignment!"),
      (true, "1 of 2", "2 of 2", "You've finished an assignment!"),
      (true, "2 of 3", "3 of 3", "You've finished 2 assignments!"),
    ]

    for (is_right, before, after, news) in steps {
      expect tab.texts(css(".goal span")) == ["Assignment: {before}"]
      check(tab, if is_right { "{product_shown(tab)}" } else { wrong_answer })
      expect tab.texts(css(".goal span")) == ["Assignment: {after}"]
      expect tab.texts(css(".news")).join("") == news
      tab.click("Next problem")
    }

    expect tab.count(css(".goal")) == 0
    check(tab, "{product_shown(tab)}")
    expect tab.count(css(".goal, .news")) == 0
  })
}

test "she's told that she has finished, even if the answer had already been sent"
    with scenarios, test_tabs {
  play(() => {
    room = fractions_room()
    ann = room.new_pupil("ann")
    _ = room.assign(multiplying, 1, ["ann"])
    ann.practice(multiplying, "")
    tab = open_practice(ann)
    if each(false, true) { ann.answer("vv") } else { tab.set_network(:lost_reply(1)) }
    check(tab, "{product_shown(tab)}")
    wait(45s)
    expect tab.is_visible("You've finished an assignment!")
  })
}
