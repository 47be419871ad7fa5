// The heading and the tabs around a teacher's screens for one class.
import icons { Icon }
import router
import widgets/tabs
import ../../src/classes
import ./layout { Shell }

table Tab     | label: Str {
  overview    | "Overview"
  pupils      | "Pupils"
  assignments | "Assignments"
  skills      | "Skills"
  settings    | "Settings"
}

pub view ClassLayout(class_id: Text, children: view()) at "/classes/{class_id}" in Shell {
  live heading = await Server.classes.heading(class_id)
  live selected = Tab.from_name(router.segments().get(2) else "") else Tab.overview

  task live { await Server.follow_changes() }

  <title>{@heading.name}</title>
  <header>
    <hgroup>
      <p><a class="back" href="/"><Icon name={icons.chevron_left}/>"All classes"</a></p>
      <h1>{@heading.name}</h1>
    </hgroup>
    <p class="class-code">
      <small class="muted">"Pupils join with"</small><strong>{@heading.code}</strong>
    </p>
  </header>
  <tabs.Tabs
    id="class"
    class="class-tabs"
    aria-label="Class"
    items={Tab.all}
    selected={@selected}
    on.select={router.push("/classes/{class_id}/{value.name}")}
  >
    view label(tab) { {tab.label} }
  </tabs.Tabs>
  <tabs.Panel id="class" class="stack">children()</tabs.Panel>
}
