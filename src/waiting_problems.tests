// Each skill keeps the problem that a pupil has left unanswered in it.
import calls { Seen }
import server/scenarios { kill, start }
import ../share/curriculum { Details }
import ../share/problem { by_hand }
import ./main { play }
import ./pupils
import ./reports
import ./school { empty_room, fractions_room, multiples, multiplying, ready_made_room, usual }

test "she meets the problem that she left in a skill again, and it counts once" with scenarios {
  play(() => {
    room = ready_made_room()
    (adding, simplifying) = (room.skill_id("Adding"), room.skill_id("Simplifying fractions"))
    cy = room.new_pupil("cy")
    cy.practice(simplifying, "")
    left = cy.desk().question
    cy.practice(adding, "")
    sum = cy.desk().question.problem
    expect cy.submit(left, by_hand(left.problem)) fails e
      and e.message.contains("hasn't been counted")
    expect cy.client.send(Server.reports.work(room.id, none)).journey.records.size == 0

    kill()
    start([])
    cy.practice(simplifying, "")
    again = cy.desk().question
    expect again.problem == left.problem
    for is_repeat in [false, true] {
      expect cy.submit(again, by_hand(left.problem)).is_repeat == is_repeat
    }

    expect cy.submit(left, by_hand(left.problem)) fails _
    expect cy.desk().record.answered == 1 and cy.desk().record.right == 1
    cy.practice(adding, "")
    expect cy.desk().question.problem == sum
  })
}

test "a detour begins with the problem that she left, and leaves one if it's ended" with scenarios {
  play(() => {
    room = fractions_room()
    cy = room.new_pupil("cy")
    cy.practice(multiplying, "")
    left = cy.desk().question.problem
    cy.practice(multiples, "xxx")
    expect cy.desk().question.problem == left
    cy.answer("v")
    next = cy.desk().question.problem
    room.teacher.send(
      Server.pupils.end_detours(room.id, room.id_of("cy"), Seen.of([multiples, multiplying]))
    )
    cy.practice(multiplying, "")
    expect cy.desk().question.problem == next and next != left
  })
}

test "a waiting problem is replaced only if it doesn't fit the range when she comes back"
    with scenarios {
  play(() => {
    room = empty_room()
    adding = room.add(Details { ..usual(:addition, []), low: 1 })
    subtracting = room.add(usual(:subtraction, []))
    cy = room.new_pupil("cy")
    cy.practice(adding, "")
    first = cy.desk().question.problem
    cy.practice(subtracting, "")
    if each(false, true) { room.set_range(adding, 100, 200) }
    room.set_range(adding, 1, 20)
    cy.practice(adding, "")
    left = cy.desk().question
    expect left.problem == first

    cy.practice(subtracting, "")
    room.set_range(adding, 100, 200)
    cy.practice(adding, "")
    expect cy.desk().question.problem is :calculate(a, :plus, b)
      and 100 <= a.top <= 200
      and 100 <= b.top <= 200
    expect cy.submit(left, by_hand(first)) fails e and e.message.contains("hasn't been counted")
  })
}
