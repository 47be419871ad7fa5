// The first screen, which depends on who has signed in.
import ../../src/account
import ../../src/classes
import ../../src/home
import ./layout { Shell }
import ./pupil_home { PupilHome }
import ./teacher_home { TeacherHome }

view HomeScreen() at "/" in Shell {
  live me = await Server.account.me()
  live courses = await Server.home.courses()
  live cards = await Server.classes.list()

  task live { await Server.follow_changes() }

  if @me.role is :pupil {
    <PupilHome name={@me.name} courses={@courses}/>
  } else {
    <TeacherHome cards={@cards}/>
  }
}
