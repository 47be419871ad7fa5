// The keypad stays under her finger, whatever she's told about her answer.
import test_tabs { BoundingBox, BrowserTab, css, open_blank_tab }
import server/scenarios { wait }
import ../share/problem { by_hand }
import ./kept_answers { too_old }
import ./main { play }
import ./school { Pupil, ready_made_room }

const required = "This is required."
const not_a_number = "Write a number, such as 12, 3/4 or 1 1/2."
const copied = "That's the question again. Work out what it comes to."
const just_the_top = "Write just the missing top number."

data Device { width: Int, height: Int, has_touch: Bool = true }

const tablet = Device { width: 768, height: 1024 }
const phone = Device { width: 390, height: 800 }
const laptop = Device { width: 1280, height: 800, has_touch: false }

data Seat { tab: BrowserTab, device: Device }

// Bo is on this skill of the ready-made set.
fn bo_on(skill: Str) -> Pupil {
  bo = ready_made_room().new_pupil("Bo")
  bo.choose(skill)
  bo
}

fn seat(pupil: Pupil, device: Device) -> Seat {
  if device.has_touch { open_blank_tab("device").add_touch_screen() }
  tab = pupil.client.open_tab("/practice/{pupil.class_id}", browser: "device")
  tab.resize(device.width, device.height)
  Seat { tab, device }
}

// Presses a button ten pixels below its middle.
fn Seat.press(self, label: Str) {
  box = @tab.bounding_box(label)
  (x, y) = (box.width / 2.0, box.height / 2.0 + 10.0)
  if @device.has_touch {
    @tab.finger_down(label, x, y)
    @tab.finger_up()
  } else {
    @tab.point_at(label, x, y)
    @tab.pointer_down()
    @tab.pointer_up()
  }
}

fn Seat.key_in(self, typed: Str) {
  for symbol in typed.chars {
    @press(if symbol == ' ' { "space" } else { "{symbol}" })
    wait(1s)
  }
}

fn Seat.entry(self) -> Text { @tab.value("Your answer") }

// Where the field, each key and Check are.
fn Seat.controls(self) -> List<BoundingBox> {
  @tab.bounding_boxes(css("#answer, .keypad button, form > button"))
}

// All of it is in the window, with nothing over it and no control under it.
fn Seat.expect_readable(self, message: Str) {
  words = css(":not(:has(*))", text: message)
  box = @tab.bounding_box(words)
  expect box.x >= 0.0 and box.x + box.width <= F64(@device.width)
  expect box.y >= 0.0 and box.y + box.height <= F64(@device.height)
  expect not @controls().any(control => control.overlaps(box))
  for y in [2.0, box.height - 2.0] { @tab.point_at(words, box.width / 2.0, y) }
}

test "after an empty Check, each tap types its own key, and he's marked right"
    with scenarios, test_tabs {
  set_time_limit(2m)
  play(() => {
    bo = bo_on("Multiplying")
    at = seat(bo, tablet)
    at.press("Check")
    at.expect_readable(required)
    at.key_in("21")
    expect at.entry() == "21"

    for _ in 0..2 { at.press("Erase") }
    answer = by_hand(bo.desk().question.problem)
    at.key_in(answer)
    at.press("Check")
    expect at.tab.is_visible("Yes, it's {answer}!")
    expect bo.desk().record.right == 1 and bo.desk().record.answered == 1
  })
}

test "after an empty Check, no click of a mouse is lost" with scenarios, test_tabs {
  set_time_limit(2m)
  play(() => {
    at = seat(bo_on("Multiplying"), laptop)
    at.press("Check")
    at.key_in("64")
    expect at.entry() == "64"
  })
}

test "on a phone, an answer is handed back without moving anything" with scenarios, test_tabs {
  set_time_limit(2m)
  play(() => {
    (skill, message) =
      each(("Dividing", not_a_number), ("Dividing", copied), ("Equivalent fractions", just_the_top))
    bo = bo_on(skill)
    typed: Text = if message == copied {
      bo.desk().question.problem.written().replace(" ÷ ", "/")
    } else if message == just_the_top {
      "1/2"
    } else {
      "3/"
    }

    at = seat(bo, phone)
    places = at.controls()
    at.key_in(typed)
    at.press("Check")
    expect at.controls() == places
    at.expect_readable(message)

    for _ in typed.chars { at.press("Erase") }
    for key in ["4", "2"] { at.press(key) }
    expect at.entry() == "42"
    expect not at.tab.is_visible(message) and at.controls() == places
  })
}

const small_phone = Device { width: 320, height: 568 }
const sideways_phone = Device { width: 844, height: 340 }
const devices: List<Device> = [tablet, phone, laptop, small_phone, sideways_phone]

// Each way that an answer can fail to be marked, and what she's told.
table Refusal | message: Str {
  blank       | required
  unreadable  | not_a_number
  copied_out  | copied
  too_long    | "That's too long to be the answer."
  swapped     | "That problem was swapped for a new one, so it hasn't been counted."
  offline     | "The server can't be reached. Please try again."
}

const symbols = "1234567890/. "
type SymbolIndex = Int where 0 <= it < symbols.size
type Step = key(SymbolIndex) | erase | refuse(Refusal)
type Steps = List<Step> where it.size <= 8
type DeviceIndex = Int where 0 <= it < devices.size

// Bo is on Dividing. Returns what should be left in his field.
fn Seat.get_refused(self, refusal: Refusal, bo: Pupil) -> Text {
  typed: Text = match refusal {
    :blank => ""
    :unreadable => "3/"
    :copied_out => bo.desk().question.problem.written().replace(" ÷ ", "/")
    :too_long => "1".repeat(41)
    :swapped | :offline => "5"
  }

  @tab.type("Your answer", typed)
  if refusal is :swapped {
    for skill in ["Multiplying", "Dividing"] { bo.choose(skill) }
  }

  if refusal is :offline { @tab.set_network(:offline) }
  @press("Check")
  if refusal is :offline { wait(45s) }
  @expect_readable(refusal.message)
  @tab.set_network(:ok)
  if refusal is :swapped { "" } else { typed }
}

fn take_steps(device: Device, steps: [Step]) {
  play(() => {
    bo = bo_on("Dividing")
    at = seat(bo, device)
    at.tab.scroll_by(css("body"), 0.0, 2000.0)
    places = at.controls()
    var entry: Text = ""
    for step in steps {
      match step {
        :key(index) => {
          symbol = symbols[index..=index]
          at.key_in(symbol)
          entry.add(symbol)
        }
        :erase => {
          at.press("Erase")
          entry.truncate(max(0, entry.size - 1))
        }
        :refuse(refusal) => entry = at.get_refused(refusal, bo)
      }

      wait(1s)
      expect at.controls() == places and at.entry() == entry
    }

    expect bo.desk().record.answered == 0
  })
}

test "whatever she's told, nothing moves, and each press types its key once" (
  device: DeviceIndex,
  steps: Steps,
) with scenarios, test_tabs {
  set_time_limit(5m)
  take_steps(devices[device], steps)
}

test "on every device, no message moves the keypad or changes what a press types"
    with scenarios, test_tabs {
  set_time_limit(5m)
  steps = Refusal.all.flat_map(refusal => [Step.refuse(refusal), :key(1), :key(0), :erase])
  take_steps(devices[each(0..devices.size)], steps)
}

test "the longest refusal can be read on the smallest phone" with scenarios, test_tabs {
  set_time_limit(2m)
  play(() => {
    bo = bo_on("Dividing")
    at = seat(bo, small_phone)
    at.tab.scroll_by(css("body"), 0.0, 2000.0)
    places = at.controls()
    bo.choose("Multiplying")
    bo.answer("v")
    bo.choose("Dividing")
    at.key_in("5")
    at.press("Check")
    at.expect_readable(too_old)
    expect at.controls() == places
  })
}
