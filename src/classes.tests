import test_tabs { css }
import server/scenarios
import ./account { signed_in }
import ./main { play }
import ./people { invited }

test "a teacher sees their own classes, and an admin sees everyone's" with scenarios, test_tabs {
  play(() => {
    ((tess, _), (tom, _)) = (invited("tess", :teacher), invited("tom", :teacher))
    _ = tom.send(Server.classes.create("Room 6"))
    tab = tess.open_tab("/")
    expect tab.count(css(".class-card")) == 0
    tab.type("Name of the class", "Room 5")
    tab.click("Create class")
    tab.visit("/")
    expect tab.texts(css(".class-card h2")) == ["Room 5"]
    expect signed_in("admin").send(Server.classes.list()).map(it => it.teacher) == ["tom", "tess"]
  })
}

test "a pupil can't create a class" with scenarios {
  play(() => {
    expect invited("ann", :pupil).0.send(Server.classes.create("Mine")) fails e
      and e.message == "Only a teacher can do that."
  })
}
