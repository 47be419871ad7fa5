// Helpers that set a scene.
import calls { Edit, Seen }
import time
import server/scenarios { TestClient, anonymous, as_user, wait }
import ../share/assignment { Target }
import ../share/curriculum { Curriculum, Details, Skill, SkillId }
import ../share/kind { Kind }
import ../share/problem { by_hand }
import ../share/record { Pace }
import ./account { signed_in_with }
import ./assignments { Deadline, Plan, Report, Terms }
import ./classes { Settings }
import ./enrollment
import ./home { Course }
import ./people { invited }
import ./practice { Desk, Marked, Question }
import ./pupils
import ./skills
import ./reports

pub data Room { teacher: TestClient, id: Text }

// The skills of `fractions_room`. Adding fractions rests on the two before it, and they both rest
// on multiplying.
pub const multiplying = 1
pub const multiples = 2
pub const equivalents = 3
pub const adding_fractions = 4

pub fn empty_room(teacher_name: Str = "tess") -> Room {
  (teacher, _) = invited(teacher_name, :teacher)
  id = teacher.send(Server.classes.create("Room of {teacher_name}"))
  Room { teacher, id }
}

pub fn fractions_room(teacher_name: Str = "tess") -> Room {
  room = empty_room(teacher_name)
  _ = room.add(usual(:multiplication, []))
  _ = room.add(usual(:common_multiples, [multiplying]))
  _ = room.add(usual(:equivalent_fractions, [multiplying]))
  _ = room.add(usual(:adding_fractions, [multiples, equivalents]))
  room
}

// Its skills have other ids than those above, so tests name them, as in
// `room.skill_id("Dividing")`.
pub fn ready_made_room() -> Room {
  room = empty_room()
  room.teacher.send(Server.skills.add_ready_made(room.id))
  room
}

pub fn usual(kind: Kind, prerequisites: [SkillId]) -> Details {
  Details { name: kind.label, kind, low: 2, high: 9, prerequisites }
}

pub fn Room.add(self, details: Details) -> SkillId {
  @teacher.send(Server.skills.add(@id, details))
}

pub fn Room.curriculum(self) -> Curriculum { @teacher.send(Server.skills.list(@id)).curriculum }

pub fn Room.skill(self, id: SkillId) -> Skill { @curriculum().get(id) else panic("no such skill") }

pub fn Room.skill_id(self, name: Str) -> SkillId { id_by_name(@curriculum(), name) }

fn id_by_name(curriculum: Curriculum, name: Str) -> SkillId {
  curriculum.skills.first_where(skill => skill.name == name)?.id else panic("no such skill")
}

pub fn Room.change_skill(self, id: SkillId, revise: fn(Details) -> Details) {
  was = @skill(id).details()
  _ = @teacher.send(Server.skills.change(@id, id, Edit.of(was, revise(was))))
}

pub fn Room.rename(self, id: SkillId, name: Str) {
  @change_skill(id, was => Details { ..was, name })
}

pub fn Room.set_range(self, id: SkillId, low: Int, high: Int) {
  @change_skill(id, was => Details { ..was, low, high })
}

pub fn Room.set_prerequisites(self, id: SkillId, prerequisites: [SkillId]) {
  @change_skill(id, was => Details { ..was, prerequisites })
}

// `warned_of` is how many assignments the teacher was told that it has.
pub fn Room.delete_skill(self, id: SkillId, warned_of: Int = 0) {
  @teacher.send(Server.skills.remove(@id, Seen.of(@skill(id)), warned_of: warned_of))
}

pub fn Room.set_pace(self, pace: Pace) {
  was = @teacher.send(Server.classes.settings(@id))
  _ = @teacher.send(Server.classes.change_settings(@id, Edit.of(was, Settings { ..was, pace })))
}

pub fn Room.code(self) -> Text { @teacher.send(Server.classes.heading(@id)).code }

pub fn Room.id_of(self, name: Str) -> Text {
  pupils = @teacher.send(Server.reports.overview(@id)).pupils
  pupils.first_where(pupil => pupil.name == name)?.id else panic("no such pupil")
}

pub data Pupil { client: TestClient, class_id: Text }

pub fn Room.new_pupil(self, name: Str) -> Pupil {
  username = name.lower_ascii().replace(" ", "")
  signing_up = Server.enrollment.sign_up(@code(), name, username, "a-password")
  Pupil { client: as_user(username).with_login(anonymous().post_call(signing_up)), class_id: @id }
}

pub fn Pupil.also_in(self, room: Room) -> Pupil {
  @client.send(Server.enrollment.join(room.code()))
  Pupil { client: @client, class_id: room.id }
}

pub const temporary = "red fox jumps"

// The teacher replaces her password. Returns a client that has signed in with the new one.
pub fn Room.replace_password(self, username: Str) -> TestClient {
  @teacher.send(Server.pupils.set_password(@id, @id_of(username), temporary))
  signed_in_with(username, temporary)
}

pub const wrong_answer = "997"

pub fn Pupil.desk(self) -> Desk {
  @client.send(Server.practice.desk(@class_id)) else panic("she hasn't chosen a skill")
}

pub fn Pupil.submit(self, question: Question, typed: Str) -> Marked {
  @client.send(Server.practice.answer(@class_id, question, typed))
}

// In `marks`, "x" is a miss and "v" is a success.
pub fn Pupil.answer(self, marks: Str) {
  for mark in marks.replace(" ", "").chars {
    question = @desk().question
    _ = @submit(question, if mark == 'v' { by_hand(question.problem) } else { wrong_answer })
  }
}

pub fn Pupil.practice(self, skill: SkillId, marks: Str) {
  @client.send(Server.practice.choose(@class_id, skill))
  @answer(marks)
}

pub fn Pupil.choose(self, skill_name: Str) {
  @practice(id_by_name(@course().curriculum, skill_name), "")
}

fn Pupil.course(self) -> Course {
  @client.send(Server.home.courses()).first_where(it => it.class_id == @class_id)
    else panic("she isn't in the class")
}

// The skills of `two_skill_room`, which are named A and B. B's only prerequisite is A.
pub const skill_a = 1
pub const skill_b = 2

pub fn two_skill_room(teacher_name: Str = "tess") -> Room {
  room = empty_room(teacher_name)
  _ = room.add(Details { ..usual(:multiplication, []), name: "A" })
  _ = room.add(Details { ..usual(:common_multiples, [skill_a]), name: "B" })
  room
}

// A scene starts on this Monday, just after 09:00.
const monday = time.parse("2027-03-01T00:00:00Z") else panic("that's a time")
pub const tuesday = monday + 24h
pub const wednesday = monday + 48h
pub const thursday = monday + 72h
pub const friday = monday + 96h

pub fn Room.plan(self, skill: SkillId, target: Target, names: [Str], due: Moment = friday) -> Plan {
  Plan { skill, target, due, pupil_ids: names.map(name => @id_of(name)) }
}

// Returns the assignment's id.
pub fn Room.assign(
  self,
  skill: SkillId,
  target: Target,
  names: [Str],
  due: Moment = friday,
) -> Text {
  @teacher.send(Server.assignments.set(@id, @plan(skill, target, names, due: due)))
}

pub fn Room.report(self, id: Str) -> Report { @teacher.send(Server.assignments.report(@id, id)) }

pub fn Room.change_due(self, id: Str, due: Moment) {
  was = Deadline { due: @report(id).heading.assignment.due }
  _ = @teacher.send(Server.assignments.change_due(@id, id, Edit.of(was, Deadline { due })))
}

pub fn Room.add_pupils(self, id: Str, names: [Str]) {
  @teacher.send(Server.assignments.add_pupils(@id, id, names.map(name => @id_of(name))))
}

pub fn Room.take_off(self, id: Str, name: Str) {
  @teacher.send(Server.assignments.take_off(@id, id, @id_of(name)))
}

pub fn Room.put_away(self, id: Str) { @teacher.send(Server.assignments.set_away(@id, id, true)) }
pub fn Room.bring_back(self, id: Str) { @teacher.send(Server.assignments.set_away(@id, id, false)) }

pub fn Room.terms(self, id: Str) -> Seen<Terms> {
  heading = @report(id).heading
  Seen.of(Terms { id, due: heading.assignment.due, pupil_count: heading.pupil_count })
}

pub fn wait_until(at: Moment) { wait(at - Clock.now()) }

// Gives a line for each pupil, such as "Ann: Started, 2 right of 3".
pub fn Room.counts(self, id: Str) -> List<Text> {
  @report(id).entries
    .map(it => "{it.pupil.name}: {it.status.label}, {it.tally.right} right of {it.tally.answered}")
}

// Gives a line for each of her assignments in this class, such as "A: Started, 2 of 3".
pub fn Pupil.homework(self) -> List<Text> {
  course = @course()
  course.homework.map(it => {
    skill = course.curriculum.name_of(it.assignment.skill)
    "{skill}: {it.status.label}, {it.tally.right} of {it.assignment.target}"
  })
}
