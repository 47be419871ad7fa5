// Where a pupil chooses what to practice.
import icons { Icon }
import random
import router
import ../../share/curriculum { Skill, SkillId }
import ../../share/generator
import ../../share/problem { Problem }
import ../../src/enrollment
import ../../src/home { Course }
import ../../src/practice
import ./homework_list { HomeworkList }
import ./layout { Field }
import ./problem_view { ProblemView }
import ./standing_badge { StandingBadge }

pub view PupilHome(name: Str, courses: [Course]) {
  <h1>"Hello, {name}"</h1>
  for course in courses { <CourseSection course={course}/> }
  <details open={courses.is_empty()}>
    <summary>
      if courses.is_empty() { "Join a class" } else { "Join another class" }
    </summary>
    <form
      class="short-form"
      on.submit={
        await Server.enrollment.join(form)
        form.reset()
      }
    >
      <Field label="Class code" name="code" required autocomplete="off"/>
      <button>"Join"</button>
    </form>
  </details>
}

fn start(class_id: Text, skill_id: SkillId) {
  await Server.practice.choose(class_id, skill_id)
  router.push("/practice/{class_id}")
}

view CourseSection(course: Course) {
  <section class="stack" aria-label={course.name}>
    <div class="row">
      <h2>{course.name}</h2>
      <a class="button end" href="/work/{course.class_id}">
        <Icon name={icons.notebook_pen}/>"My work"
      </a>
    </div>
    if course.curriculum.skills.is_empty() {
      <p class="empty">"Your teacher is still getting things ready."</p>
    } else if suggestion(course) is some((skill_id, reason)) {
      <div class="next-up">
        <div><p>{reason}</p><h3>{course.curriculum.name_of(skill_id)}</h3></div>
        <button on.click={await start(course.class_id, skill_id)}>
          "Let's go" <Icon name={icons.arrow_right}/>
        </button>
      </div>
    } else {
      <div class="next-up"><h3>"You've mastered every skill. Well done!"</h3></div>
    }
    <HomeworkList course={course}/>
    <div class="skill-tiles">
      for skill in course.curriculum.skills { <SkillTile course={course} skill={skill}/> }
    </div>
  </section>
}

// The skill that she should practice next, and why. It's none once she has nothing left to do.
fn suggestion(course: Course) -> (SkillId, Text)? {
  Course { curriculum, journey, focus, homework, .. } = course
  to_learn = curriculum.skills
    .map(skill => skill.id)
    .filter(id => journey.record(id).standing is not :mastered)
  if journey.is_on_detour() {
    return (try journey.current(), "On your way back to {curriculum.name_of(journey.trail[0])}")
  }

  if homework.first_where(it => not it.status.is_finished) is some(first) {
    return (first.assignment.skill, "Your next assignment")
  }

  if focus is some(id) and to_learn.has(id) {
    return (id, "Your teacher would like you to practice")
  }

  if journey.current() is some(id) and to_learn.has(id) { return (id, "Carry on with") }
  (try to_learn.first(), "Try this next")
}

view SkillTile(course: Course, skill: Skill) {
  <button
    class="plain skill-tile"
    disabled={course.journey.is_on_detour() and course.journey.current() != skill.id}
    on.click={await start(course.class_id, skill.id)}
  >
    <span class="example" aria-hidden="true"><ProblemView problem={example(skill)}/></span>
    <strong>{skill.name}</strong>
    <StandingBadge standing={course.journey.record(skill.id).standing}/>
  </button>
}

fn example(skill: Skill) -> Problem {
  var rng = random.new(skill.id)
  generator.fresh_problem(skill.recipe, none, edit rng)
}
