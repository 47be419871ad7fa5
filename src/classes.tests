import test_tabs { css }
import server/scenarios
import ./account { signed_in }
import ./main { play }
import ./people { invited }
import ./school { empty_room, fractions_room, multiples }
import ./enrollment
import ./home
import ./screens { open_class }

test "a teacher sees their own classes, and an admin sees everyone's" with scenarios, test_tabs {
  play(() => {
    ((tess, _), (tom, _)) = (invited("tess", :teacher), invited("tom", :teacher))
    _ = tom.send(Server.classes.create("Room 6"))
    tab = tess.open_tab("/")
    expect tab.count(css(".class-card")) == 0
    tab.type("Name of the class", "Room 5")
    tab.click("Create class")
    tab.visit("/")
    expect tab.texts(css(".class-card h2")) == ["Room 5"]
    expect signed_in("admin").send(Server.classes.list()).map(it => it.teacher) == ["tom", "tess"]
  })
}

test "a pupil can't create a class" with scenarios {
  play(() => {
    expect invited("ann", :pupil).0.send(Server.classes.create("Mine")) fails e
      and e.message == "Only a teacher can do that."
  })
}

test "a new pace applies to a pupil who is already past it" with scenarios, test_tabs {
  play(() => {
    room = fractions_room()
    ann = room.new_pupil("ann")
    ann.practice(multiples, "xx")
    tab = open_class(room, "settings")
    tab.type("Name of the class", "Owls")
    tab.type("Misses in a row that start a detour", "1")
    tab.click("Save")
    expect tab.is_visible("Choose a number from 2 to 10.")
    tab.type("Misses in a row that start a detour", "2")
    tab.type("Successes in a row that finish a detour", "4")
    tab.click("Save")
    expect tab.texts(css("h1")) == ["Owls"]
    ann.answer("x vvv")
    expect ann.desk().trail == ["Common multiples", "Multiplying"]
    ann.answer("v")
    expect ann.desk().trail == ["Common multiples"]
  })
}

test "a new code replaces the old one" with scenarios, test_tabs {
  play(() => {
    (room, ann) = (empty_room(), empty_room("tom").new_pupil("ann"))
    old_code = room.code()
    tab = open_class(room, "settings")
    tab.click("Change the code")
    expect ann.client.send(Server.enrollment.join(old_code)) fails e
      and e.message.starts_with("No class has that code")
    ann.client.send(Server.enrollment.join(tab.texts(css(".class-code strong"))[0]))
  })
}

test "deleting a class takes it from its pupils, and leaves their others"
    with scenarios, test_tabs {
  play(() => {
    room = fractions_room()
    ann = room.new_pupil("ann")
    ann.practice(multiples, "v")
    ann.client.send(Server.enrollment.join(empty_room("tom").code()))
    tab = open_class(room, "settings")
    tab.click("Delete the class")
    tab.click("Delete")
    expect tab.address() == "/" and tab.count(css(".class-card")) == 0
    expect ann.client.send(Server.home.courses()).map(course => course.name) == ["Room of tom"]
  })
}
