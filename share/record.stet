// How one pupil is doing at one skill.
import bytes { Bytes }
import json { Json }
import ./curriculum { SkillId }
import ./slip { Slip }

pub type RunLength = Int where 2 <= it <= 10, "Choose a number from 2 to 10."

// How many answers in a row it takes for something to happen.
pub data Pace {
  misses_to_detour: RunLength = 3,
  successes_to_return: RunLength = 3,
  successes_to_master: RunLength = 5,
}

// These go from weakest to strongest. `stuck` is trouble that no earlier skill has explained, and
// it lasts until she mends or masters the skill.
pub table Standing | label: Str    | is_trouble: Bool {
  stuck            | "Needs help"  | true
  struggling       | "Tricky"      | true
  practicing       | "Practicing"  | false
  untried          | "Not started" | false
  mended           | "Mended"      | false
  mastered         | "Mastered"    | false
}

pub data Record {
  standing: Standing = :untried,
  answered: Int = 0,
  right: Int = 0,
  successes: Int = 0,           // in a row
  misses: Int = 0,              // in a row
  slips: List<Slip> = [],       // those that were recognized in this run of misses
  checked: List<SkillId> = [],  // where this trouble has sent her, with the latest last

  // Her latest run of misses here sent her to a prerequisite that wasn't yet in `checked`.
  last_detour_was_new: Bool = false,
}

// Saved records and the calls have that field under its first name.
pub Record is Bytes { last_detour_was_new as "has_new_lead" }
pub Record is Json { last_detour_was_new as "has_new_lead" }

// How this skill counts when a detour looks for her weakest. If she's stuck here but has just been
// sent to a new prerequisite, that may yet explain her trouble, so it counts as only tricky.
pub fn Record.standing_for_detour(self) -> Standing {
  if @standing is :stuck and @last_detour_was_new { :struggling } else { @standing }
}

pub fn Record.count_success(edit self, pace: Pace) {
  @answered += 1
  @right += 1
  @successes += 1
  @misses = 0
  @slips = []
  if @successes >= pace.successes_to_master {
    @standing = :mastered
  } else if @standing.is_trouble and @successes >= pace.successes_to_return {
    @standing = :mended
  } else if @standing is :untried {
    @standing = :practicing
  }

  if not @standing.is_trouble { @checked = [] }
}

pub fn Record.count_miss(edit self, slip: Slip?) {
  @answered += 1
  @successes = 0
  @misses += 1
  if slip is some(recognized) { @slips.push(recognized) }
  if @standing is :untried { @standing = :practicing }
}

// Ends a run of misses. `detour` is where she's being sent, if anywhere.
pub fn Record.note_trouble(edit self, detour: SkillId?) {
  @last_detour_was_new = detour is some(earlier) and not @checked.has(earlier)

  // She's stuck once there's nowhere new to send her, and a new prerequisite doesn't undo that.
  is_stuck = @standing is :stuck or not @last_detour_was_new
  @standing = if is_stuck { :stuck } else { :struggling }
  if detour is some(earlier) { @checked = @checked.filter(id => id != earlier) + [earlier] }
  @start_new_run()
}

pub fn Record.start_new_run(edit self) {
  @successes = 0
  @misses = 0
  @slips = []
}
