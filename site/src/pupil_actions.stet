// The buttons with which a teacher looks after one pupil.
import calls
import icons { Icon }
import router
import widgets/dialog { Dialog }
import widgets/menus { Menu, MenuItem }
import widgets/toasts
import ../../src/pupils
import ../../src/reports { Work }
import ./layout { Field }

pub view PupilActions(class_id: Text, pupil_id: Text, work: Work) {
  live decision = calls.deciding_on(work.journey.trail)
  var is_helping = false

  fn remove() {
    detail = "All their work in this class will be deleted. To keep them from joining again, change the class's code too."
    if await dialog.confirm("Remove {work.name}?", detail, accept: "Remove", is_destructive: true) {
      await Server.pupils.remove(class_id, pupil_id)
      router.replace("/classes/{class_id}/pupils")
    }
  }

  <div class="row end">
    if work.journey.is_on_detour() {
      <button on.click={await Server.pupils.end_detours(class_id, pupil_id, @decision.seen)}>
        <Icon name={icons.corner_left_up}/>"End the detour"
      </button>
    }
    <Menu aria-label="More" class="icon">
      view label() { <Icon name={icons.ellipsis}/> }
      <MenuItem on.click={@is_helping = true}>"Help with signing in"</MenuItem>
      <MenuItem on.click={await remove()}>"Remove from the class"</MenuItem>
    </Menu>
  </div>
  if @is_helping {
    <PasswordDialog
      class_id={class_id}
      pupil_id={pupil_id}
      name={work.name}
      on.close={@is_helping = false}
    />
  }
}

view PasswordDialog(class_id: Text, pupil_id: Text, name: Text, on.close) {
  live username = Server.pupils.username(class_id, pupil_id)

  <Dialog aria-label="Help {name} sign in" on.close={on.close()}>
    <form
      data-never-store=""
      on.submit={
        await Server.pupils.set_password(class_id, pupil_id, form)
        toasts.show("{name} can sign in with the new password.", kind: :success)
        on.close()
      }
    >
      <h2>"Help {name} sign in"</h2>
      <p>"Their username is " <strong>{@username else "…"}</strong> "."</p>
      <Field
        label="New password"
        hint="It's temporary: once they've signed in with it, they have to choose their own. This signs them out everywhere."
        name="password"
        required
        autocomplete="off"
        autocapitalize="none"
      />
      <footer>
        <button type="button" on.click={on.close()}>"Close"</button>
        <button class="primary">"Set password"</button>
      </footer>
    </form>
  </Dialog>
}
