// The dialogs that set an assignment and change one.
import editing { Draft }
import text_search
import widgets/combobox { MultiSelect, Option }
import widgets/dialog { Dialog }
import ../../share/curriculum { SkillId }
import ../../src/assignments { Deadline, AssignmentHeading, Plan }
import ../../src/reports { Overview, Summary }
import ./layout { Field }

pub view NewAssignmentDialog(class_id: Text, overview: Overview, on.close) {
  var draft = Draft<Plan>.blank()

  <Dialog aria-label="New assignment" class="assignment-editor" on.close={on.close()}>
    <form
      edits={edit @draft}
      key={class_id}
      on.submit={
        _ = await Server.assignments.set(class_id, form)
        on.close()
      }
    >
      <h2>"New assignment"</h2>
      <label>
        "Skill"
        <select value={edit @draft.skill} required>
          <option value="">"Choose a skill"</option>
          for skill in overview.curriculum.skills { <option value={skill.id}>{skill.name}</option> }
          if @draft.skill.value() is some(id) and not overview.curriculum.has(id) {
            <option value={id}>"A deleted skill"</option>
          }
        </select>
      </label>
      <div class="columns">
        <Field label="Right answers (1 to 50)" type="number" value={edit @draft.target} required/>
        <Field label="Due" type="datetime-local" value={edit @draft.due} required/>
      </div>
      <PupilPicker
        pupil_ids={edit @draft.pupil_ids}
        pupils={overview.pupils}
        assigned_ids={[]}
        skill={@draft.skill.value()}
      />
      <footer>
        <button type="button" on.click={on.close()}>"Cancel"</button>
        <button class="primary">"Set assignment"</button>
      </footer>
    </form>
  </Dialog>
}

pub view DueDialog(class_id: Text, heading: AssignmentHeading, on.close) {
  var draft = Draft.of(Deadline { due: heading.assignment.due })

  <Dialog aria-label="Change the due time" on.close={on.close()}>
    <form
      edits={edit @draft}
      key={heading.id}
      on.submit={
        await Server.assignments.change_due(class_id, heading.id, form)
        on.close()
      }
    >
      <h2>"Change the due time"</h2>
      <Field label="Due" type="datetime-local" value={edit @draft.due} required/>
      <footer>
        <button type="button" on.click={on.close()}>"Cancel"</button>
        <button class="primary">"Save"</button>
      </footer>
    </form>
  </Dialog>
}

pub view AddPupilsDialog(
  class_id: Text,
  heading: AssignmentHeading,
  pupils: [Summary],
  assigned_ids: [Text],
  on.close,
) {
  var draft = Draft<List<Text>>.blank()

  <Dialog aria-label="Add pupils" class="assignment-editor" on.close={on.close()}>
    <form
      edits={edit @draft}
      key={heading.id}
      on.submit={
        await Server.assignments.add_pupils(class_id, heading.id, form)
        on.close()
      }
    >
      <h2>"Add pupils"</h2>
      <p class="muted">"Whoever is added starts from 0."</p>
      <PupilPicker
        pupil_ids={edit @draft}
        pupils={pupils}
        assigned_ids={assigned_ids}
        skill={heading.assignment.skill}
      />
      <footer>
        <button type="button" on.click={on.close()}>"Cancel"</button>
        <button class="primary">"Add"</button>
      </footer>
    </form>
  </Dialog>
}

// The two buttons pick the pupils of that moment, so the choice doesn't change by itself afterward.
// Those in `assigned_ids` already have the assignment, so they aren't offered.
view PupilPicker(
  edit pupil_ids: Draft<List<Text>>,
  pupils: [Summary],
  assigned_ids: [Text],
  skill: SkillId?,
) {
  var search = ""
  live candidates = pupils.filter(pupil => not assigned_ids.has(pupil.id))
  live chosen = @pupil_ids.value() else []
  live troubled = @candidates.filter(pupil => pupil.roots.any(root => root == skill))

  <div class="stack">
    <div>
      <label for="pupils">"Pupils"</label>
      <MultiSelect
        id="pupils"
        placeholder="Choose pupils"
        chosen={@chosen.map(id => option_for(id, pupils))}
        options={
          @candidates
            .filter(pupil => text_search.contains(pupil.name, @search))
            .map(pupil => Option { value: pupil.id, label: pupil.name })
        }
        on.search={@search = value}
        on.change={@pupil_ids.set(value.map(option => option.value))}
      />
    </div>
    <div class="row">
      <button type="button" class="small" on.click={@pupil_ids.set(@candidates.map(it => it.id))}>
        "Everyone"
      </button>
      <button
        type="button"
        class="small"
        disabled={skill is none}
        on.click={@pupil_ids.set(@troubled.map(it => it.id))}
      >
        "Those whose trouble begins here"
      </button>
      <small class="muted end" role="status">"{@chosen.size} chosen"</small>
    </div>
  </div>
}

// A chosen pupil is shown even once she has left, so that she can be taken off.
fn option_for(id: Str, pupils: [Summary]) -> Option {
  Option { value: id, label: pupils.first_where(it => it.id == id)?.name else "A removed pupil" }
}
