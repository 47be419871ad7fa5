// A teacher's first screen.
import router
import ../../src/classes { ClassCard }
import ./layout { Field }

pub view TeacherHome(cards: [ClassCard]) {
  <title>"Your classes"</title>
  <h1>"Your classes"</h1>
  if cards.is_empty() {
    <p class="muted">"Create a class, choose its skills, and then give your pupils its code."</p>
  }
  <div class="tiles">
    for card in cards { <ClassTile card={card}/> }
    <NewClassForm/>
  </div>
}

view ClassTile(card: ClassCard) {
  <a class="card stack class-card" href="/classes/{card.id}/overview">
    <hgroup><h2>{card.name}</h2><p>{card.teacher}</p></hgroup>
    <div class="row">
      <p>
        "{card.pupil_count.with_noun("pupil", "pupils")} · {card.skill_count.with_noun("skill", "skills")}"
      </p>
      if card.troubled_count > 0 {
        <span class="badge warning">"{card.troubled_count} having trouble"</span>
      }
    </div>
  </a>
}

view NewClassForm() {
  <form
    class="card"
    on.submit={
      id = await Server.classes.create(form)
      router.push("/classes/{id}/skills")
    }
  >
    <Field
      label="Name of the class"
      name="name"
      placeholder="Such as Room 5"
      required
      autocomplete="off"
    />
    <button class="primary">"Create class"</button>
  </form>
}
