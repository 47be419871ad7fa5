// The field for an answer. It has a keypad of its own, since a tablet's number pad has no slash.
import icons { Icon }
import ../../src/practice { TypedAnswer }

const digits: List<Text> = ["1", "2", "3", "4", "5", "6", "7", "8", "9", "0"]

pub view AnswerForm(on.answer: TypedAnswer) {
  var entry = ""

  fn send(typed: TypedAnswer) { await on.answer(typed) }

  // Stored typing could come back under a different problem.
  <form data-never-store="" on.submit={await send(form)}>
    <div>
      <input
        id="answer"
        name="typed"
        aria-label="Your answer"
        aria-describedby="question"
        placeholder="Your answer"
        value={edit @entry}
        inputmode="none"
        autocomplete="off"
        required
        autofocus
      />
    </div>
    <div class="keypad">
      for digit in digits { <Key on.press={@entry += digit}>{digit}</Key> }
      <Key on.press={@entry += "/"}>"/"</Key>
      <Key on.press={@entry += "."}>"."</Key>
      <Key class="space" on.press={@entry += " "}>"space"</Key>
      <Key aria-label="Erase" on.press={@entry = @entry.first_bytes(max(0, @entry.size - 1))}>
        <Icon name={icons.delete}/>
      </Key>
    </div>
    <button class="primary large">"Check"</button>
  </form>
}

view Key(on.press, children: view(), ...button) {
  <button
    type="button"
    tabindex="-1"
    on.click={
      on.press()
      Window.focus("answer")
    }
    ...
  >
    children()
  </button>
}
