// The diagram's size. However many skills a class has, it can be read and each of them can be
// reached. What it says about pupils is tested in reports.tests.
import test_tabs { BoundingBox, BrowserTab, becomes_true, css }
import server/scenarios
import ../share/curriculum { Details, SkillId, max_skills }
import ./main { play }
import ./school { Room, empty_room, ready_made_room, usual }
import ./screens { in_node }

// At full size a skill is 190 pixels wide, with its name in type of 15. At this width that's 12.
const four_fifths = 152.0
const theres_more = "Scroll sideways to see all the skills."

fn Room.add_named(self, name: Str, prerequisites: [SkillId]) {
  _ = @add(Details { ..usual(:multiplication, prerequisites), name })
}

fn tables_room() -> Room {
  room = empty_room()
  adding = room.add(usual(:addition, []))
  for most in 3..=12 { room.add_named("Tables up to {most}", [adding]) }
  room
}

fn open_at(room: Room, screen: Str, width: Int, height: Int) -> BrowserTab {
  tab = room.teacher.open_tab("/")
  tab.resize(width, height)
  tab.visit("/classes/{room.id}/{screen}")
  tab
}

fn is_inside(inner: BoundingBox, outer: BoundingBox) -> Bool {
  outer.x <= inner.x
    and inner.x + inner.width <= outer.x + outer.width
    and outer.y <= inner.y
    and inner.y + inner.height <= outer.y + outer.height
}

fn middle(box: BoundingBox) -> F64 { box.x + box.width / 2.0 }

fn expect_readable(tab: BrowserTab, skill_count: Int) {
  nodes = tab.bounding_boxes(css(".node"))
  expect nodes.size == skill_count and nodes.all(node => node.width >= four_fifths)
  expect not tab.overflows_horizontally(css("html"))
  if not nodes.all(node => is_inside(node, tab.bounding_box(css(".frame")))) {
    expect tab.is_visible(theres_more)
  }

  for index in 0..skill_count {
    off_middle =
      middle(tab.bounding_boxes(css(".node"))[index]) - middle(tab.bounding_box(css(".frame")))
    tab.scroll_by(css(".diagram"), off_middle, 0.0)
    (frame, node) = (tab.bounding_box(css(".frame")), tab.bounding_boxes(css(".node"))[index])
    buttons = tab.bounding_boxes(css(".frame button"))
    expect is_inside(node, frame) and not buttons.any(button => button.overlaps(node))
    expect buttons.size == 3 and buttons.all(button => is_inside(button, frame))
  }
}

// For each class, how many pupils' trouble begins at each skill.
const troubles: List<List<(Str, Int)>> = [
  [],
  [("Multiplying", 6)],
  [
    ("Adding", 2),
    ("Subtracting", 1),
    ("Adding like fractions", 1),
    ("Multiplying", 6),
    ("Common multiples", 3),
    ("Equivalent fractions", 2),
    ("Dividing", 1),
    ("Adding fractions", 3),
    ("Simplifying fractions", 1),
    ("Subtracting fractions", 2),
  ],
]

test "the ready-made diagram fits a window of 1280 by 800, and can be read"
    with scenarios, test_tabs {
  set_time_limit(2m)
  play(() => {
    room = ready_made_room()
    _ = room.new_pupil("Ann")
    failed = troubles[each(0..troubles.size)].flat_map(
      ((name, count)) => List.filled(count, room.skill_id(name))
    )
    for number, skill in failed { room.new_pupil("Pupil{number}").practice(skill, "xxx") }

    tab = room.teacher.open_tab("/")
    tab.resize(1280, 800)
    for screen in ["overview", "pupils/{room.id_of("Ann")}"] {
      tab.visit("/classes/{room.id}/{screen}")
      (frame, nodes) = (tab.bounding_box(css(".frame")), tab.bounding_boxes(css(".node")))
      expect frame.y + frame.height <= 800.0
      expect nodes.size == 10 and not tab.overflows_horizontally(css(".scroller"))
      expect nodes.all(node => node.y >= frame.y and node.y + node.height <= frame.y + frame.height)
      expect nodes.all(node => node.width >= four_fifths)
    }
  })
}

test "a diagram of ten skills that rest on one can be read" with scenarios, test_tabs {
  set_time_limit(2m)
  play(() => {
    room = tables_room()
    room.new_pupil("Ann").practice(room.skill_id("Tables up to 12"), "xxx")
    tab = open_at(room, "overview", each(1280, 390), 800)
    expect_readable(tab, 11)
    expect in_node(tab, "Tables up to 12", ".names span") == ["Ann"]
  })
}

test "a diagram of 8 or 30 unlinked skills can be read" with scenarios, test_tabs {
  set_time_limit(2m)
  play(() => {
    (room, count) = (empty_room(), each(8, 30))
    for number in 1..=count { room.add_named("Skill {number}", []) }
    expect_readable(open_at(room, "overview", each(1280, 390), 800), count)
  })
}

test "a wide diagram scrolls by a finger or an arrow key, and still zooms"
    with scenarios, test_tabs {
  set_time_limit(2m)
  play(() => {
    (tab, adding) = (open_at(tables_room(), "overview", 390, 800), css(".node[aria-label=Adding]"))
    opened = tab.bounding_box(adding)
    expect is_inside(opened, tab.bounding_box(css(".frame")))
    if each(false, true) {
      tab.finger_down(css(".frame"), 300.0, 40.0)
      tab.finger_move(css(".frame"), 100.0, 40.0)
      tab.finger_up()
    } else {
      tab.press_in(css(".scroller"), "right")
    }

    expect becomes_true(2s, () => tab.bounding_box(adding).x < opened.x)
    tab.click("Zoom in")
    expect tab.bounding_box(adding).width == 2.0 * opened.width
  })
}

test "a wide diagram is printed whole" with scenarios, test_tabs {
  set_time_limit(2m)
  play(() => {
    tab = open_at(tables_room(), "overview", 800, 1100)
    tab.set_printing(true)
    frame = tab.bounding_box(css(".frame"))
    expect tab.bounding_boxes(css(".node")).all(node => is_inside(node, frame))
    expect not tab.is_visible(theres_more)
  })
}

// Each skill has a list of numbers, which pick its prerequisites from the earlier ones.
type Picks = List<u8> where it.size <= 3
type Shape = List<Picks> where 1 <= it.size <= max_skills
type Pixels = Int where 320 <= it <= 2560

fn expect_readable_everywhere(shape: Shape, width: Pixels, height: Pixels) {
  play(() => {
    room = empty_room()
    for position, picks in shape {
      earlier = picks.filter(_ => position > 0).map(pick => position - Int(pick) % position)
      room.add_named("Skill {position + 1}", earlier)
    }

    room.new_pupil("Ann").practice(room.skill_id("Skill 1"), "xxx")
    for screen in ["overview", "pupils/{room.id_of("Ann")}"] {
      expect_readable(open_at(room, screen, width, height), shape.size)
    }
  })
}

test "any skills can be read and reached, in any window" (
  shape: Shape,
  width: Pixels,
  height: Pixels,
) with scenarios, test_tabs {
  set_time_limit(5m)
  expect_readable_everywhere(shape, width, height)
}

test "the smallest, the widest and the tallest diagrams can be read and reached"
    with scenarios, test_tabs {
  set_time_limit(5m)
  (count, picks) = each<(Size, Picks)>((1, []), (3, []), (30, []), (30, [0, 5, 11]))
  (width, height) = each((320, 568), (844, 340), (1920, 1080))
  expect_readable_everywhere(List.filled(count, picks), width, height)
}
