// What a pupil sees when she signs in.
import server/backend { Now, User }
import ../share/curriculum { Curriculum, SkillId }
import ../share/journey { Journey }
import ./access
import ./homework { Homework }
import ./state { State }

pub data Course {
  key class_id: Text,
  name: Text,
  curriculum: Curriculum,
  focus: SkillId?,
  journey: Journey,
  homework: List<Homework>,
}

export query courses(user: User, now: Now, db: State) -> List<Course> {
  claim if succeeds {
    every course in result {
      every shown in course.homework { not shown.assignment.is_away }
    }
  }

  access.joined_class_ids(db, user).map(class_id => {
    (class, work) = access.own_work(db, user, class_id)
    Course {
      class_id,
      name: class.name,
      curriculum: class.curriculum,
      focus: class.focus,
      journey: work.journey,
      homework: homework.list(db, user, class_id, now),
    }
  })
}
