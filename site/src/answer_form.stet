// The field for an answer. It has a keypad of its own, since a tablet's number pad has no slash.
import browser
import icons { Icon }
import notices { Notice, Notices }
import ../../src/practice { TypedAnswer }

const digits: List<Text> = ["1", "2", "3", "4", "5", "6", "7", "8", "9", "0"]

// Every message goes here, where it can't move or cover the form. This goes just before the form
// and not in it, since a refusal may come with a new problem, and so with a new form.
pub view AnswerMessages() {
  <div id="messages" class="messages">
    <Notices status>
      view show(notice) { <Message notice={notice}/> }
    </Notices>
    <Notices>
      view show(notice) { <Message notice={notice}/> }
    </Notices>
  </div>
}

// There's only one field, so a message needn't name it.
view Message(notice: Notice) {
  <p class="message" class.is-error={not notice.is_status}>
    <span>{notice.text.strip_prefix("{notice.label}: ") else notice.text}</span>
    if notice.field is none { <notices.Buttons notice={notice}/> }
  </p>
}

pub view AnswerForm(on.answer: TypedAnswer) {
  var entry = ""

  fn send(typed: TypedAnswer) { await on.answer(typed) }

  // Stored typing could come back under a different problem.
  <form data-never-store="" on.submit={await send(form)}>
    <input
      id="answer"
      name="typed"
      aria-label="Your answer"
      aria-describedby="question messages"
      placeholder="Your answer"
      value={edit @entry}
      inputmode="none"
      autocomplete="off"
      required
      autofocus
    />
    <div class="keypad">
      for digit in digits { <Key on.press={@entry += digit}>{digit}</Key> }
      <Key on.press={@entry += "/"}>"/"</Key>
      <Key on.press={@entry += "."}>"."</Key>
      <Key class="space" on.press={@entry += " "}>"space"</Key>
      <Key aria-label="Erase" on.press={@entry = @entry.first_bytes(max(0, @entry.size - 1))}>
        <Icon name={icons.delete}/>
      </Key>
    </div>
    <button class="primary large">"Check"</button>
  </form>
}

view Key(on.press, children: view(), ...button) {
  <button
    type="button"
    tabindex="-1"
    on.click={
      on.press()
      // Scrolling to the field would move the keys.
      if document.get_element_by_id("answer")?.as<HTMLElement>() is some(field) {
        field.focus(prevent_scroll: true)
      }
    }
    ...
  >
    children()
  </button>
}
