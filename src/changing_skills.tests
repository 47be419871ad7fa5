// Plays generated lessons in which the teacher changes the skills under a pupil. That tries the
// store rules that aren't proved, and compares the overview with NOTES.md.
import calls { Edit, Seen }
import server/scenarios
import ../share/curriculum { Details, Skill, SkillId }
import ../share/kind { Kind }
import ./main { play }
import ./reports
import ./school { Pupil, Room, fractions_room, usual }
import ./skills

// Each u8 picks one of the class's skills.
type Action =
  | fail_skill(u8)
  | miss_three
  | solve_three
  | link_or_unlink(later: u8, earlier: u8)
  | add_above(Kind, u8)
  | delete(u8)

type Actions = List<Action> where it.size <= 12

fn pick(all: [Skill], number: u8) -> Skill { all[Int(number) % all.size] }

fn rests_on(all: [Skill], later: Skill, earlier: SkillId) -> Bool {
  all.any(it => later.prerequisites.has(it.id) and (it.id == earlier or rests_on(all, it, earlier)))
}

fn act(action: Action, room: Room, ann: Pupil, edit troubled: Set<SkillId>) {
  report = ann.client.send(Server.reports.work(room.id, none))
  (all, trail) = (report.curriculum.skills, report.journey.trail)
  match action {
    :fail_skill(number) => if trail.size <= 1 {
      ann.practice(pick(all, number).id, "xxx")
      troubled.add(pick(all, number).id)
    }
    :miss_three => if trail.last() is some(id) {
      ann.answer("xxx")
      troubled.add(id)
    }
    :solve_three => if trail.last() is some(id) {
      ann.answer("vvv")
      troubled.swap_remove(id)
    }
    :link_or_unlink(later, earlier) =>
      link_or_unlink(room, all, pick(all, later), pick(all, earlier))
    :add_above(kind, number) => if not all.any(skill => skill.name == kind.label) {
      room.add(usual(kind, [pick(all, number).id]))
    }
    :delete(number) => if all.size > 1 {
      room.teacher.send(Server.skills.remove(room.id, Seen.of(pick(all, number))))
    }
  }
}

fn link_or_unlink(room: Room, all: [Skill], later: Skill, earlier: Skill) {
  var prerequisites = later.prerequisites.filter(id => id != earlier.id)
  if prerequisites == later.prerequisites { prerequisites.push(earlier.id) }
  edited = Edit.of(later.details(), Details { ..later.details(), prerequisites })
  changing = Server.skills.change(room.id, later.id, edited)
  if earlier == later or rests_on(all, earlier, later.id) {
    expect room.teacher.send(changing) fails e and e.message.contains("circle")
  } else {
    _ = room.teacher.send(changing)
  }
}

fn expect_roots(room: Room, troubled: Set<SkillId>) {
  overview = room.teacher.send(Server.reports.overview(room.id))
  all = overview.curriculum.skills
  failed = all.filter(skill => troubled.has(skill.id))
  lowest = failed.filter(skill => not failed.any(other => rests_on(all, skill, other.id)))
  expect overview.pupils[0].roots == lowest.map(skill => skill.id)
}

test "however the skills change, she can go on, and her trouble begins at the lowest" (
  actions: Actions,
) with scenarios {
  set_time_limit(5m)
  play(() => {
    room = fractions_room()
    ann = room.new_pupil("ann")
    var troubled = Set<SkillId>()
    two_detours: List<Action> = [:fail_skill(3), :miss_three]
    for action in two_detours + actions {
      act(action, room, ann, edit troubled)
      expect_roots(room, troubled)
    }
  })
}
