// A teacher's first screen.
import ../../src/classes { ClassCard }
import ./layout { Field, Shell }

view ClassesScreen() at "/" in Shell {
  live cards = await Server.classes.list()

  <title>"Your classes"</title>
  <h1>"Your classes"</h1>
  <div class="tiles">
    for card in @cards { <ClassTile card={card}/> }
    <NewClassForm/>
  </div>
}

view ClassTile(card: ClassCard) {
  <div class="card stack class-card">
    <hgroup><h2>{card.name}</h2><p>{card.teacher}</p></hgroup>
  </div>
}

view NewClassForm() {
  <form
    class="card new-class"
    on.submit={
      _ = await Server.classes.create(form)
      form.reset()
    }
  >
    <Field
      label="Name of the class"
      name="name"
      placeholder="Such as Room 5"
      required
      autocomplete="off"
    />
    <button class="primary">"Create class"</button>
  </form>
}
