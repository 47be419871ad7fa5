// Each skill keeps the problem that a pupil has left unanswered in it.
import calls { Edit, Seen }
import server/scenarios { kill, start }
import ../share/curriculum { Details }
import ../share/problem { by_hand }
import ./main { play }
import ./pupils
import ./reports
import ./school { Room, empty_room, fractions_room, multiples, multiplying, usual }
import ./skills

test "she meets the same problem again, and it counts once" with scenarios {
  play(() => {
    (room, adding, simplifying) = (empty_room(), 1, 9)
    room.teacher.send(Server.skills.add_ready_made(room.id))
    cy = room.new_pupil("cy")
    cy.practice(simplifying, "")
    left = cy.desk().question
    cy.practice(adding, "")
    sum = cy.desk().question.problem
    expect cy.submit(left, by_hand(left.problem)) fails e
      and e.message.contains("hasn't been counted")
    expect cy.client.send(Server.reports.work(room.id, none)).journey.records.size == 0

    kill()
    start([])
    cy.practice(simplifying, "")
    again = cy.desk().question
    expect again.problem == left.problem
    for is_repeat in [false, true] {
      expect cy.submit(again, by_hand(left.problem)).is_repeat == is_repeat
    }

    expect cy.submit(left, by_hand(left.problem)) fails _
    expect cy.desk().record.answered == 1 and cy.desk().record.right == 1
    cy.practice(adding, "")
    expect cy.desk().question.problem == sum
  })
}

test "a detour begins with the problem that she left, and leaves one if it's ended" with scenarios {
  play(() => {
    room = fractions_room()
    cy = room.new_pupil("cy")
    cy.practice(multiplying, "")
    left = cy.desk().question.problem
    cy.practice(multiples, "xxx")
    expect cy.desk().question.problem == left
    cy.answer("v")
    next = cy.desk().question.problem
    room.teacher.send(
      Server.pupils.end_detours(room.id, room.id_of("cy"), Seen.of([multiples, multiplying]))
    )
    cy.practice(multiplying, "")
    expect cy.desk().question.problem == next and next != left
  })
}

test "it's replaced only if it doesn't fit the range when she comes back" with scenarios {
  play(() => {
    room = empty_room()
    room.add(Details { ..usual(:addition, []), low: 1 })
    room.add(usual(:subtraction, []))
    cy = room.new_pupil("cy")
    cy.practice(1, "")
    first = cy.desk().question.problem
    cy.practice(2, "")
    if each(false, true) { room.set_range(1, 100, 200) }
    room.set_range(1, 1, 20)
    cy.practice(1, "")
    left = cy.desk().question
    expect left.problem == first

    cy.practice(2, "")
    room.set_range(1, 100, 200)
    cy.practice(1, "")
    expect cy.desk().question.problem is :calculate(a, :plus, b)
      and 100 <= a.top <= 200
      and 100 <= b.top <= 200
    expect cy.submit(left, by_hand(first)) fails e and e.message.contains("hasn't been counted")
  })
}
