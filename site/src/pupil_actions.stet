// The buttons with which a teacher looks after one pupil.
import calls
import icons { Icon }
import router
import widgets/dialog
import widgets/menus { Menu, MenuItem }
import ../../src/pupils
import ../../src/reports { Work }
import ./password_dialog { PasswordDialog }

pub view PupilActions(class_id: Text, pupil_id: Text, work: Work) {
  live decision = calls.deciding_on(work.journey.trail)
  var is_replacing_password = false

  fn remove() {
    detail = "All their work in this class will be deleted. To keep them from joining again, change the class's code too."
    if await dialog.confirm("Remove {work.name}?", detail, accept: "Remove", is_destructive: true) {
      await Server.pupils.remove(class_id, pupil_id)
      router.replace("/classes/{class_id}/pupils")
    }
  }

  <div class="row end">
    if work.journey.is_on_detour() {
      <button on.click={await Server.pupils.end_detours(class_id, pupil_id, @decision.seen)}>
        <Icon name={icons.corner_left_up}/>"End the detour"
      </button>
    }
    <Menu aria-label="More" class="icon">
      view label() { <Icon name={icons.ellipsis}/> }
      <MenuItem on.click={@is_replacing_password = true}>"Help with signing in"</MenuItem>
      <MenuItem on.click={await remove()}>"Remove from the class"</MenuItem>
    </Menu>
  </div>
  if @is_replacing_password {
    <PasswordDialog
      class_id={class_id}
      pupil_id={pupil_id}
      name={work.name}
      on.close={@is_replacing_password = false}
    >
      <Username class_id={class_id} pupil_id={pupil_id}/>
    </PasswordDialog>
  }
}

view Username(class_id: Text, pupil_id: Text) {
  live username = Server.pupils.username(class_id, pupil_id)

  {@username else "…"}
}
