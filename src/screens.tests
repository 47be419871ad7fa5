// Helpers that open a screen, or read what it shows. Those that set a scene are in school.tests.
import test_tabs { BrowserTab, css }
import ./school { Pupil, Room }

// ## A pupil's screens

pub fn open_practice(pupil: Pupil) -> BrowserTab {
  pupil.client.open_tab("/practice/{pupil.class_id}")
}

// The skill that her home offers her, after the reason for it.
pub fn offered(home: BrowserTab) -> List<Text> { home.texts(css(".next-up p, .next-up h3")) }

// The same, from a home that's opened just for this.
pub fn offered_to(pupil: Pupil) -> List<Text> {
  home = pupil.client.open_tab("/")
  shown = offered(home)
  home.close()
  shown
}

// Gives a line for each assignment that her home shows.
pub fn listed_homework(home: BrowserTab) -> List<Text> {
  cells = home.texts(css(".homework :is(strong, small, .number, .badge)"))
  cells.chunks(4).map(row => row.join(" | "))
}

// Such as "2 of 5 in a row to master it".
pub fn run_shown(tab: BrowserTab) -> List<Text> { tab.texts(css(".run")) }

// Types an answer on her practice screen, and presses Check.
pub fn check(tab: BrowserTab, typed: Str) {
  tab.type("Your answer", typed)
  tab.click("Check")
}

// ## A teacher's screens

// `screen` is the end of its address, such as "overview" or "skills".
pub fn open_class(room: Room, screen: Str) -> BrowserTab {
  room.teacher.open_tab("/classes/{room.id}/{screen}")
}

pub fn open_pupil(room: Room, name: Str) -> BrowserTab {
  open_class(room, "pupils/{room.id_of(name)}")
}

pub fn open_assignment(room: Room, id: Str) -> BrowserTab { open_class(room, "assignments/{id}") }

// ## Tables and diagrams

pub fn rows(tab: BrowserTab) -> List<Text> {
  cells = tab.texts(css("tbody td"))
  cells.chunks(tab.texts(css("th")).size).map(row => row.join(" | "))
}

// The first column is number 1.
pub fn column(tab: BrowserTab, number: Int) -> List<Text> {
  tab.texts(css("tbody td:nth-child({number})"))
}

pub fn in_node(tab: BrowserTab, skill: Str, part: Str) -> List<Text> {
  tab.texts(css(".node[aria-label=\"{skill}\"] {part}"))
}
