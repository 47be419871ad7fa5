// How one pupil is doing at one skill.
import ./curriculum { SkillId }
import ./slip { Slip }

pub type RunLength = Int where 2 <= it <= 10, "Choose a number from 2 to 10."

// How many answers in a row it takes for something to happen.
pub data Pace {
  misses_to_detour: RunLength = 3,
  successes_to_return: RunLength = 3,
  successes_to_master: RunLength = 5,
}

// These go from weakest to strongest. `stuck` is trouble that no earlier skill has explained, and
// it lasts until she mends or masters the skill.
pub table Standing | label: Str    | is_trouble: Bool {
  stuck            | "Needs help"  | true
  struggling       | "Tricky"      | true
  practicing       | "Practicing"  | false
  untried          | "Not started" | false
  mended           | "Mended"      | false
  mastered         | "Mastered"    | false
}

pub data Record {
  standing: Standing = :untried,
  answered: Int = 0,
  right: Int = 0,
  successes: Int = 0,           // in a row
  misses: Int = 0,              // in a row
  slips: List<Slip> = [],       // those that were recognized in this run of misses
  checked: List<SkillId> = [],  // where this trouble has sent her, with the latest last
  has_new_lead: Bool = false,   // Her last run of misses sent her somewhere that wasn't checked.
}

// A detour prefers the lowest. While an earlier skill may yet explain her trouble, it counts as
// tricky, even if she still needs help.
pub fn Record.strength(self) -> Int {
  Int(if @standing is :stuck and @has_new_lead { Standing.struggling } else { @standing })
}

pub fn Record.count_success(edit self, pace: Pace) {
  @answered += 1
  @right += 1
  @successes += 1
  @misses = 0
  @slips = []
  if @successes >= pace.successes_to_master {
    @standing = :mastered
  } else if @standing.is_trouble and @successes >= pace.successes_to_return {
    @standing = :mended
  } else if @standing is :untried {
    @standing = :practicing
  }

  if not @standing.is_trouble { @checked = [] }
}

pub fn Record.count_miss(edit self, slip: Slip?) {
  @answered += 1
  @successes = 0
  @misses += 1
  if slip is some(recognized) { @slips.push(recognized) }
  if @standing is :untried { @standing = :practicing }
}

// Ends a run of misses. `detour` is where she's being sent, if anywhere.
pub fn Record.note_trouble(edit self, detour: SkillId?) {
  @has_new_lead = detour is some(earlier) and not @checked.has(earlier)
  @standing = if @has_new_lead and @standing is not :stuck { :struggling } else { :stuck }
  if detour is some(earlier) { @checked = @checked.filter(id => id != earlier) + [earlier] }
  @start_new_run()
}

pub fn Record.start_new_run(edit self) {
  @successes = 0
  @misses = 0
  @slips = []
}
