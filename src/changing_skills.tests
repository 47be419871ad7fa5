// Plays generated lessons in which the teacher changes the skills under a pupil. That tries the
// store rules that aren't proved, and compares the overview and her problems with NOTES.md.
import calls { Seen }
import server/scenarios
import ../share/curriculum { Skill, SkillId }
import ../share/generator
import ../share/kind { Kind }
import ../share/problem { Problem }
import ./main { play }
import ./pupils
import ./reports
import ./school { Pupil, Room, fractions_room, usual }

// Each u8 picks one of the class's skills.
type Action =
  | fail_skill(u8)
  | miss_three
  | solve_three
  | link_or_unlink(later: u8, earlier: u8)
  | add_above(Kind, u8)
  | delete(u8)
  | choose(u8)
  | end_detours
  | set_range(u8, is_high: Bool)

type Actions = List<Action> where it.size <= 12

// The skill that she was last seen on, and the problems that she has seen and not answered.
data Shown { skill: SkillId? = none, problems: Map<SkillId, Problem> = Map() }

fn pick(all: [Skill], number: u8) -> Skill { all[Int(number) % all.size] }

fn rests_on(all: [Skill], later: Skill, earlier: SkillId) -> Bool {
  all.any(it => later.prerequisites.has(it.id) and (it.id == earlier or rests_on(all, it, earlier)))
}

fn act(action: Action, room: Room, ann: Pupil, edit troubled: Set<SkillId>, edit shown: Shown) {
  report = ann.client.send(Server.reports.work(room.id, none))
  (all, trail) = (report.curriculum.skills, report.journey.trail)
  match action {
    :fail_skill(number) => if trail.size <= 1 {
      ann.practice(pick(all, number).id, "xxx")
      troubled.add(pick(all, number).id)
      _ = shown.problems.swap_remove(pick(all, number).id)
    }
    :miss_three => if trail.last() is some(id) {
      ann.answer("xxx")
      troubled.add(id)
      _ = shown.problems.swap_remove(id)
    }
    :solve_three => if trail.last() is some(id) {
      ann.answer("vvv")
      troubled.swap_remove(id)
      _ = shown.problems.swap_remove(id)
    }
    :link_or_unlink(later, earlier) =>
      link_or_unlink(room, all, pick(all, later), pick(all, earlier))
    :add_above(kind, number) => if not all.any(skill => skill.name == kind.label) {
      _ = room.add(usual(kind, [pick(all, number).id]))
    }
    :delete(number) => if all.size > 1 { room.delete_skill(pick(all, number).id) }
    :choose(number) => if trail.size <= 1 { ann.practice(pick(all, number).id, "") }
    :end_detours => if trail.size > 1 {
      room.teacher.send(Server.pupils.end_detours(room.id, room.id_of("ann"), Seen.of(trail)))
    }
    :set_range(number, is_high) =>
      room.set_range(pick(all, number).id, if is_high { 6 } else { 2 }, 12)
  }
}

fn link_or_unlink(room: Room, all: [Skill], later: Skill, earlier: Skill) {
  var prerequisites = later.prerequisites.filter(id => id != earlier.id)
  if prerequisites == later.prerequisites { prerequisites.push(earlier.id) }
  if earlier == later or rests_on(all, earlier, later.id) {
    expect room.set_prerequisites(later.id, prerequisites) fails e and e.message.contains("circle")
  } else {
    room.set_prerequisites(later.id, prerequisites)
  }
}

fn expect_roots(room: Room, troubled: Set<SkillId>) {
  overview = room.teacher.send(Server.reports.overview(room.id))
  all = overview.curriculum.skills
  failed = all.filter(skill => troubled.has(skill.id))
  lowest = failed.filter(skill => not failed.any(other => rests_on(all, skill, other.id)))
  expect overview.pupils[0].roots == lowest.map(skill => skill.id)
}

fn expect_problem(ann: Pupil, edit shown: Shown) {
  report = ann.client.send(Server.reports.work(ann.class_id, none))
  has_stayed = replace(edit shown.skill, report.journey.current()) == shown.skill
  skill = report.curriculum.get(shown.skill else return) else panic("she's on a deleted skill")
  asked = ann.desk().question.problem
  if shown.problems.get(skill.id) is some(left)
      and (has_stayed or generator.is_from(left, skill.recipe)) {
    expect asked == left
  } else {
    expect generator.is_from(asked, skill.recipe)
  }

  shown.problems[skill.id] = asked
}

test "however the skills change, she keeps her problems, and her trouble begins at the lowest" (
  actions: Actions,
) with scenarios {
  set_time_limit(5m)
  play(() => {
    room = fractions_room()
    ann = room.new_pupil("ann")
    var troubled = Set<SkillId>(), shown = Shown {}
    two_detours: List<Action> = [:fail_skill(3), :miss_three]
    tour: List<Action> = [:end_detours, :choose(0), :choose(1), :choose(2), :choose(3)]
    for action in two_detours + actions + tour {
      act(action, room, ann, edit troubled, edit shown)
      expect_problem(ann, edit shown)
      expect_roots(room, troubled)
    }
  })
}
