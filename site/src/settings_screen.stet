// A class's name, pace and code.
import editing { Draft }
import router
import widgets/dialog
import widgets/toasts
import ../../src/classes
import ./class_layout { ClassLayout }
import ./layout { Field }

view SettingsScreen(class_id: Text) at "/classes/{class_id}/settings" in ClassLayout {
  live saved = await Server.classes.settings(class_id)
  var draft = Draft.of(@saved)

  <div class="with-aside">
    <form
      class="card"
      edits={edit @draft}
      key={class_id}
      on.submit={
        await Server.classes.change_settings(class_id, form)
        toasts.show("The settings have been saved.", kind: :success)
      }
    >
      <Field label="Name of the class" value={edit @draft.name} required/>
      <Field
        label="Misses in a row that start a detour"
        type="number"
        value={edit @draft.pace.misses_to_detour}
        required
      />
      <Field
        label="Successes in a row that finish a detour"
        type="number"
        value={edit @draft.pace.successes_to_return}
        required
      />
      <Field
        label="Successes in a row that master a skill"
        type="number"
        value={edit @draft.pace.successes_to_master}
        required
      />
      <button class="primary">"Save"</button>
    </form>
    <div class="stack">
      <CodeCard class_id={class_id}/>
      <DeleteCard class_id={class_id} name={@saved.name}/>
    </div>
  </div>
}

view CodeCard(class_id: Text) {
  <div class="card stack">
    <p>
      "Anyone who has the class's code can join. Changing it doesn't affect those who already have."
    </p>
    <button
      on.click={
        await Server.classes.change_code(class_id)
        toasts.show("The old code no longer works.", kind: :success)
      }
    >
      "Change the code"
    </button>
  </div>
}

view DeleteCard(class_id: Text, name: Text) {
  <div class="card stack">
    <p>"Deleting the class deletes its skills, and all the work that's been done in it."</p>
    <button
      class="danger"
      on.click={
        if await dialog.confirm(
          "Delete {name}?",
          "This can't be undone.",
          accept: "Delete",
          is_destructive: true,
        ) {
          await Server.classes.delete(class_id)
          router.replace("/")
        }
      }
    >
      "Delete the class"
    </button>
  </div>
}
