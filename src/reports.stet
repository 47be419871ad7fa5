// How pupils are getting on.
import text_search
import server/backend { User }
import ../share/curriculum { Curriculum, SkillId }
import ../share/journey { Journey }
import ./access
import ./account
import ./progress { Attempt, kept_attempts }
import ./state { State }

pub data Summary {
  key id: Text,
  name: Text,
  trail: List<SkillId>,
  roots: List<SkillId>,  // where her trouble begins
  needs_help: Bool,      // She has trouble that no detour has explained.
  mastered: List<SkillId>,
  answered: Int,
  right: Int,
  last_answer: Moment?,
}

pub data Overview { curriculum: Curriculum, focus: SkillId?, pupils: List<Summary> }

export query overview(user: User, db: State, class_id: Text) -> Overview {
  class = access.taught_class(db, user, class_id)
  Overview {
    curriculum: class.curriculum,
    focus: class.focus,
    pupils: summaries(db, user, class_id),
  }
}

pub fn summaries(db: State, user: User, class_id: Str) -> List<Summary> {
  pupils = access.pupil_ids(db, user, class_id).map(id => summarize(db, user, class_id, id))
  pupils.sorted_by(pupil => text_search.fold(pupil.name))
}

fn summarize(db: State, user: User, class_id: Str, pupil_id: Str) -> Summary {
  // Her teacher is told that she needs help just when she's stuck, in whichever skill.
  spec records = state.contents(db.progress.row((class_id, pupil_id))).journey.records
  claim if succeeds {
    result.needs_help == any _, record in records { record.standing is :stuck }
  }

  (class, saved) = access.work_of(db, user, class_id, pupil_id)
  journey = saved.journey
  Summary {
    id: pupil_id,
    name: account.name_of(db, pupil_id),
    trail: journey.trail,
    roots: journey.roots_of_trouble(class.curriculum),
    needs_help: journey.records.any((_, record) => record.standing is :stuck),
    mastered: journey.records.keys().filter(id => journey.record(id).standing is :mastered),
    answered: journey.records.values().sum(record => record.answered),
    right: journey.records.values().sum(record => record.right),
    last_answer: access.latest_attempts(db, user, class_id, pupil_id, 1).first()?.at,
  }
}

// `attempts` has her newest answers first.
pub data Work { name: Text, curriculum: Curriculum, journey: Journey, attempts: List<Attempt> }

// With no `pupil_id`, this is the caller's own work.
export query work(user: User, db: State, class_id: Text, pupil_id: Text?) -> Work {
  id = pupil_id else user.id
  (class, saved) = access.work_of(db, user, class_id, id)
  Work {
    name: account.name_of(db, id),
    curriculum: class.curriculum,
    journey: saved.journey,
    attempts: access.latest_attempts(db, user, class_id, id, kept_attempts),
  }
}
