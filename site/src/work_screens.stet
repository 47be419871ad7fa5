// The two screens that show one pupil's work: her own, and her teacher's.
import icons { Icon }
import ../../src/reports
import ./class_layout { ClassLayout }
import ./layout { Shell }
import ./pupil_actions { PupilActions }
import ./work_report { WorkReport }

view OwnWorkScreen(class_id: Text) at "/work/{class_id}" in Shell {
  live work = await Server.reports.work(class_id, none)

  <title>"My work"</title>
  <hgroup>
    <p><a class="back" href="/"><Icon name={icons.chevron_left}/>"All skills"</a></p>
    <h1>"My work"</h1>
  </hgroup>
  <WorkReport work={@work}/>
}

view PupilScreen(
  class_id: Text,
  pupil_id: Text,
) at "/classes/{class_id}/pupils/{pupil_id}" in ClassLayout {
  live work = await Server.reports.work(class_id, pupil_id)

  <title>{@work.name}</title>
  <div class="row">
    <a
      class="button ghost icon"
      href="/classes/{class_id}/pupils"
      aria-label="All pupils"
      data-tip="All pupils"
    >
      <Icon name={icons.arrow_left}/>
    </a>
    <h2>{@work.name}</h2>
    <PupilActions class_id={class_id} pupil_id={pupil_id} work={@work}/>
  </div>
  <WorkReport work={@work}/>
}
