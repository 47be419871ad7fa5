// A pupil's way through a class's skills: down on detours when she keeps missing, and back up as
// she mends them.
import bytes { Bytes }
import json { Json }
import ./curriculum { Curriculum, Skill, SkillId }
import ./record { Pace, Record }
import ./slip { Slip }

// `trail` begins with the skill that she chose, and then has each detour that she's in the middle
// of. So she's practicing the last.
pub data Journey { trail: List<SkillId> = [], records: Map<SkillId, Record> = Map() }

// What an answer led to.
pub data Turn =
  | carry_on
  | detour(to: SkillId)
  | back(to: SkillId)
  | no_earlier_skill  // She has completed a run of misses, and there's nowhere to send her.
  | mended
  | mastered

// Saved answers and the calls have that case under its first name.
pub Turn is Bytes { no_earlier_skill as "stuck" }
pub Turn is Json { no_earlier_skill as "stuck" }

pub fn Journey.current(self) -> SkillId? { @trail.last() }

pub fn Journey.is_on_detour(self) -> Bool { has_detour(@trail) }

// The page is sometimes sent just a trail, as ids or as names.
pub fn has_detour<T>(trail: [T]) -> Bool { trail.size > 1 }

pub fn Journey.record(self, id: SkillId) -> Record { @records.get(id) else Record {} }

pub fn Journey.succeed(edit self, pace: Pace) -> Turn {
  require not @trail.is_empty()
  spec depth = old @trail.size
  spec practiced = (old @trail)[depth - 1]
  spec was = (old self).record(practiced)
  spec successes = was.successes + 1

  // It counts once, as a success in the skill that she's on, and ends any run of misses there.
  claim @records.get(practiced) is some(now)
    and now.answered == was.answered + 1
    and now.right == was.right + 1
    and now.successes == successes
    and now.misses == 0
  claim every id: SkillId {
    id == practiced or identical(@records.get(id), (old @records).get(id))
  }

  // A detour ends just when she has enough successes, and leaves her where she was before it.
  claim if depth > 1 and successes >= pace.successes_to_return {
    @trail == (old @trail)[..depth - 1] and result == :back((old @trail)[depth - 2])
  } else {
    @trail == old @trail and result is not :back(_)
  }

  id = @trail[@trail.size - 1]
  var record = @record(id)
  standing_before = record.standing
  record.count_success(pace)
  @records[id] = record
  if @is_on_detour() and record.successes >= pace.successes_to_return {
    _ = @trail.pop()
    return :back(@trail[@trail.size - 1])
  }

  match record.standing {
    :mastered if standing_before is not :mastered => :mastered
    :mended if standing_before is not :mended => :mended
    else => :carry_on
  }
}

pub fn Journey.miss(edit self, slip: Slip?, curriculum: Curriculum, pace: Pace) -> Turn {
  require not @trail.is_empty()
  spec failed = (old @trail)[old @trail.size - 1]
  spec has_earlier = curriculum.skills.any(skill => curriculum.is_prerequisite(skill.id, failed))
  spec was = (old self).record(failed)
  spec misses = was.misses + 1

  // It counts once, as a miss in the skill that she's on, and ends any run of successes there. A
  // full run of misses starts again from 0.
  claim @records.get(failed) is some(now)
    and now.answered == was.answered + 1
    and now.right == was.right
    and now.successes == 0
    and now.misses == (if misses < pace.misses_to_detour { misses } else { 0 })
  claim every id: SkillId {
    if id != failed {
      if result == :detour(id) {
        @records.get(id) == Record { ..(old self).record(id), successes: 0, misses: 0, slips: [] }
      } else {
        identical(@records.get(id), (old @records).get(id))
      }
    }
  }

  // A detour starts just when she has enough misses, and there's an earlier skill.
  claim (result is :detour(_)) == (misses >= pace.misses_to_detour and has_earlier)

  // It goes to a prerequisite, keeps her way back, and gives no credit for old successes.
  claim if result is :detour(to) {
    curriculum.is_prerequisite(to, failed)
      and @trail == old @trail + [to]
      and @record(to).successes == 0
  } else {
    @trail == old @trail
  }

  id = @trail[@trail.size - 1]
  var record = @record(id)
  record.count_miss(slip)
  if record.misses < pace.misses_to_detour {
    @records[id] = record
    return :carry_on
  }

  detour = @likeliest_cause(id, record, curriculum)
  record.note_trouble(detour)
  @records[id] = record
  earlier = detour else return :no_earlier_skill
  @trail.push(earlier)
  @records.get_or_insert(earlier, Record {}).start_new_run()
  :detour(earlier)
}

// Each prerequisite gets its turn before any gets another. Those that her slips point to go first,
// and then the weakest.
fn Journey.likeliest_cause(
  self,
  failed: SkillId,
  record: Record,
  curriculum: Curriculum,
) -> SkillId? {
  prerequisites = curriculum.skills.filter(skill => curriculum.is_prerequisite(skill.id, failed))
  likeliest: read Skill? = prerequisites.min_by(
    skill => (
      record.checked.find(skill.id) else -1,
      -record.slips.count(slip => slip.points_to(skill.recipe.kind)),
      Int(@record(skill.id).standing_for_detour()),
    )
  )
  likeliest?.id
}

// Where her trouble begins: the skills that are in trouble, with no other such skill beneath them.
pub fn Journey.roots_of_trouble(self, curriculum: Curriculum) -> List<SkillId> {
  troubled = curriculum.skills.map(skill => skill.id).filter(id => @record(id).standing.is_trouble)
  troubled.filter(id => {
    beneath = curriculum.beneath(id)
    not troubled.any(other => beneath.has(other))
  })
}

// After a teacher has changed the skills, she keeps as much of her trail as still follows them.
pub fn Journey.fit_to(edit self, curriculum: Curriculum) {
  claim @trail.size <= old @trail.size and @trail == (old @trail)[..@trail.size]
  claim every depth in 0..@trail.size { step_follows(@trail, depth, curriculum) }
  claim @trail.size == old @trail.size or not step_follows(old @trail, @trail.size, curriculum)

  // She loses the records of deleted skills, and no others.
  claim every id, record in @records { (old @records).get(id) == record }
  claim every id, _ in old @records { @records.has(id) == curriculum.has(id) }

  @records.retain((id, _) => curriculum.has(id))
  for depth in 0..@trail.size {
    follows = depth == 0 or curriculum.is_prerequisite(@trail[depth], @trail[depth - 1])
    if not follows or not curriculum.has(@trail[depth]) { return @trail.truncate(depth) }
  }
}

pub spec fn step_follows(trail: [SkillId], depth: Int, curriculum: Curriculum) -> Bool {
  require 0 <= depth < trail.size

  curriculum.has(trail[depth])
    and (depth == 0 or curriculum.is_prerequisite(trail[depth], trail[depth - 1]))
}
