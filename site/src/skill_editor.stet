// The dialogs that add a skill and change one.
import editing { Draft }
import random
import text_search
import widgets/combobox { MultiSelect, Option }
import widgets/dialog { Dialog }
import ../../share/curriculum { Curriculum, Details, Skill, SkillId }
import ../../share/generator
import ../../share/kind { Kind, Recipe }
import ../../share/problem { Problem }
import ../../src/skills
import ./layout { Field }
import ./problem_view { ProblemView }

pub view NewSkillDialog(class_id: Text, curriculum: Curriculum, on.close) {
  var draft = Draft.of(usual_details(:addition))

  // Each kind has its own limits, so the range starts afresh. A name that was typed is kept.
  fn suit_kind() {
    usual = usual_details(@draft.kind.value() else return)
    if Kind.all.any(kind => kind.label == @draft.name.text()) { @draft.name.set(usual.name) }
    @draft.low.set(usual.low)
    @draft.high.set(usual.high)
  }

  <Dialog aria-label="New skill" class="skill-editor" on.close={on.close()}>
    <form
      edits={edit @draft}
      key={class_id}
      on.submit={
        _ = await Server.skills.add(class_id, form)
        on.close()
      }
    >
      <h2>"New skill"</h2>
      <label>
        "Kind of problem"
        <select value={edit @draft.kind} on.change={suit_kind()}>
          for kind in Kind.all { <option value={kind.name}>{kind.label}</option> }
        </select>
      </label>
      <SkillFields draft={edit @draft} curriculum={curriculum} candidates={curriculum.skills}/>
      <footer>
        <button type="button" on.click={on.close()}>"Cancel"</button>
        <button class="primary">"Add skill"</button>
      </footer>
    </form>
  </Dialog>
}

fn usual_details(kind: Kind) -> Details {
  Details { name: kind.label, kind, low: 2, high: kind.usual_high, prerequisites: [] }
}

pub view EditSkillDialog(class_id: Text, curriculum: Curriculum, skill: Skill, on.close) {
  var draft = Draft.of(skill.details())

  // A skill that rests on this one can't also come before it.
  live candidates = curriculum.skills.filter(
    other => other.id != skill.id and not curriculum.beneath(other.id).has(skill.id)
  )

  <Dialog aria-label="Edit skill" class="skill-editor" on.close={on.close()}>
    <form
      edits={edit @draft}
      key={skill.id}
      on.submit={
        await Server.skills.change(class_id, skill.id, form)
        on.close()
      }
    >
      <h2>"Edit skill"</h2>
      <SkillFields draft={edit @draft} curriculum={curriculum} candidates={@candidates}/>
      <footer>
        <button type="button" on.click={on.close()}>"Cancel"</button>
        <button class="primary">"Save"</button>
      </footer>
    </form>
  </Dialog>
}

view SkillFields(edit draft: Draft<Details>, curriculum: Curriculum, candidates: [Skill]) {
  live kind = @draft.kind.value() else Kind.addition
  live chosen = @draft.prerequisites.value() else []

  <Field label="Name" value={edit @draft.name} required autocomplete="off"/>
  <fieldset>
    <legend>"{@kind.range_of} ({@kind.least} to {@kind.most.with_commas()})"</legend>
    <div class="pair">
      <Field label="Smallest" type="number" value={edit @draft.low} required/>
      <Field label="Largest" type="number" value={edit @draft.high} required/>
    </div>
  </fieldset>
  if @draft.low.value() is some(low)
      and @draft.high.value() is some(high)
      and @kind.allows(low, high) {
    <ul class="samples" aria-label="Sample problems">
      for i, sample in samples(Recipe { kind: @kind, low, high }) key i {
        <li><ProblemView problem={sample}/></li>
      }
    </ul>
  }
  if not candidates.is_empty() or not @chosen.is_empty() {
    <PrerequisitePicker
      curriculum={curriculum}
      candidates={candidates}
      chosen={@chosen}
      on.choose={@draft.prerequisites.set(value)}
    />
  }
}

// The seed is fixed, so that the samples only change when the recipe does.
fn samples(recipe: Recipe) -> List<Problem> {
  var rng = random.new(7), problems = List<Problem>()
  for _ in 0..3 {
    problems.push(generator.fresh_problem(recipe, problems.last(), edit rng))
  }

  problems
}

// A chosen skill is shown even once it's no longer a candidate, so that it can be taken off.
view PrerequisitePicker(
  curriculum: Curriculum,
  candidates: [Skill],
  chosen: [SkillId],
  on.choose: List<SkillId>,
) {
  var search = ""

  <div>
    <label for="prerequisites">"Skills that come first"</label>
    <MultiSelect
      id="prerequisites"
      placeholder="Choose skills"
      chosen={chosen.map(id => option_for(id, curriculum))}
      options={candidates
        .filter(skill => text_search.contains(skill.name, @search))
        .map(skill => option_for(skill.id, curriculum))}
      on.search={@search = value}
      on.change={on.choose(value.filter_map(option => option.value.to_int()))}
    />
    <small class="muted">"A pupil who keeps missing this skill is sent to one of these."</small>
  </div>
}

fn option_for(id: SkillId, curriculum: Curriculum) -> Option {
  Option { value: "{id}", label: curriculum.name_of(id) }
}
