// Plays generated lessons against the server and against a plain model of assignments, which is
// written from NOTES.md. The model keeps no counts, and works them out from all of her answers.
import server/scenarios { kill, start, wait }
import ../share/curriculum { SkillId }
import ./assignments
import ./main { play }
import ./pupils
import ./school { Pupil, Room, skill_a, skill_b, two_skill_room }

type Who = Int where 0 <= it <= 1
type Level = Int where 1 <= it <= 2
type Few = Int where 1 <= it <= 3

const names: List<Str> = ["Ann", "Bo"]

// Each u8 picks one of the class's assignments.
type Action =
  | answer(Who, is_right: Bool, times: Few)
  | choose(Who, Level)
  | set(Level, target: Few, hours: Few, Who)
  | add(u8, Who)
  | take_off(u8, Who)
  | change_due(u8, hours: Few)
  | put_away(u8)
  | bring_back(u8)
  | delete(u8)
  | leave_and_rejoin(Who)
  | wait_an_hour
  | crash

type Actions = List<Action> where it.size <= 20

data Answer { who: Who, skill: SkillId, is_right: Bool, at: Moment }

// For each pupil who has it, `since` is how many answers there had been when she was given it.
data Task {
  id: Text,
  skill: SkillId,
  target: Int,
  due: Moment,
  since: List<Int?> = [none, none],
  is_away: Bool = false,
}

data Model { answers: List<Answer> = [], tasks: List<Task> = [] }

data Standing { status: Text, right: Int, answered: Int }

fn Standing.is_done(self) -> Bool { @status.starts_with("Done") }

fn Model.standing(self, task: Task, who: Who) -> Standing? {
  hers = @answers[(try task.since[who])..].filter(it => it.who == who and it.skill == task.skill)
  for position, last in hers {
    if hers[..=position].count(it => it.is_right) < task.target { continue }
    status = if last.at > task.due { "Done late" } else { "Done" }
    return Standing { status, right: task.target, answered: position + 1 }
  }

  begun = if hers.is_empty() { "Not started" } else { "Started" }
  status = if Clock.now() > task.due { "Overdue" } else { begun }
  Standing { status, right: hers.count(it => it.is_right), answered: hers.size }
}

// This is on a half hour, so it often ties with another, and nothing happens just as it passes.
fn due_in(hours: Few) -> Moment {
  Moment.epoch() + 1h * (Clock.now().ms() / 3_600_000 + hours) + 30m
}

fn Model.pick(self, number: u8) -> Int? {
  if @tasks.is_empty() { none } else { Int(number) % @tasks.size }
}

fn act(action: Action, room: Room, both: [Pupil], edit model: Model) {
  match action {
    :answer(who, is_right, times) => for _ in 0..times {
      skill = if both[who].desk().trail.last() == "A" { skill_a } else { skill_b }
      both[who].answer(if is_right { "v" } else { "x" })
      model.answers.push(Answer { who, skill, is_right, at: Clock.now() })
    }
    :choose(who, skill) => if both[who].desk().trail.size == 1 { both[who].practice(skill, "") }
    :set(skill, target, hours, who) => {
      due = due_in(hours)
      var task = Task { id: room.assign(skill, target, [names[who]], due: due), skill, target, due }
      task.since[who] = model.answers.size
      model.tasks.push(task)
    }
    :add(number, who) => if model.pick(number) is some(i) {
      room.add_pupils(model.tasks[i].id, [names[who]])
      if model.tasks[i].since[who] is none { model.tasks[i].since[who] = model.answers.size }
    }
    :take_off(number, who) => if model.pick(number) is some(i) {
      room.take_off(model.tasks[i].id, names[who])
      model.tasks[i].since[who] = none
    }
    :change_due(number, hours) => if model.pick(number) is some(i) {
      model.tasks[i].due = due_in(hours)
      room.change_due(model.tasks[i].id, model.tasks[i].due)
    }
    :put_away(number) => if model.pick(number) is some(i) {
      room.put_away(model.tasks[i].id)
      model.tasks[i].is_away = true
    }
    :bring_back(number) => if model.pick(number) is some(i) {
      room.bring_back(model.tasks[i].id)
      model.tasks[i].is_away = false
    }
    :delete(number) => if model.pick(number) is some(i) {
      room.teacher.send(Server.assignments.delete(room.id, room.terms(model.tasks.remove(i).id)))
    }
    :leave_and_rejoin(who) => {
      room.teacher.send(Server.pupils.remove(room.id, room.id_of(names[who])))
      both[who].also_in(room).practice(skill_b, "")
      for edit task in model.tasks { task.since[who] = none }
    }
    :wait_an_hour => wait(1h)
    :crash => {
      kill()
      start([])
    }
  }
}

fn expect_same_for_teacher(room: Room, model: Model) {
  headings = room.teacher.send(Server.assignments.list(room.id))
  expect headings.size == model.tasks.size
  for position, task in model.tasks.sorted_by(it => it.due).reversed() {
    var unfinished = List<Text>(), finished = List<Text>()
    for who in 0..2 {
      hers = model.standing(task, who) else continue
      line: Text = "{names[who]}: {hers.status}, {hers.right} right of {hers.answered}"
      if hers.is_done() { finished.push(line) } else { unfinished.push(line) }
    }

    expect room.counts(task.id) == unfinished + finished
    heading = headings[position]
    expect heading.id == task.id and heading.done_count == finished.size
    expect heading.pupil_count == unfinished.size + finished.size
    expect heading.assignment.is_away == task.is_away
  }
}

fn expect_same_for_pupil(pupil: Pupil, who: Who, model: Model) {
  var lines = List<Text>(), goals = List<(Int, Int)>()
  desk = pupil.desk()
  for task in model.tasks.sorted_by(it => it.due) {
    if task.is_away { continue }
    hers = model.standing(task, who) else continue
    skill = if task.skill == skill_a { "A" } else { "B" }
    lines.push("{skill}: {hers.status}, {hers.right} of {task.target}")
    if desk.trail.last() == skill and not hers.is_done() { goals.push((hers.right, task.target)) }
  }

  expect pupil.homework() == lines
  expect desk.homework.map(it => (it.tally.right, Int(it.assignment.target))) == goals.first()
}

// It begins with an assignment in each skill, so that even a short lesson has something to count.
test "the server agrees with a plain model of assignments" (actions: Actions) with scenarios {
  set_time_limit(5m)
  play(() => {
    room = two_skill_room()
    both = names.map(name => room.new_pupil(name))
    for pupil in both { pupil.practice(skill_b, "") }
    var model = Model {}
    opening: List<Action> = [:set(skill_b, 2, 1, 0), :add(0, 1), :set(skill_a, 2, 1, 0)]
    for action in opening + actions {
      act(action, room, both, edit model)
      expect_same_for_teacher(room, model)
      for who, pupil in both { expect_same_for_pupil(pupil, who, model) }
    }
  })
}
