#!/usr/bin/env python3
"""Runs the largest class through the built server.

It has 30 skills, each of which rests on all the earlier ones. Its 100 pupils leave a problem in each,
and miss more than are kept, several of them at a time. They all have 100 assignments, in the skill
where they get stuck. Then the teacher puts those away, brings half of them back, replaces a password,
deletes that skill, and finally the class.
"""
import http.client
import json
import os
import subprocess
import tempfile
import time
import uuid
from concurrent.futures import ThreadPoolExecutor

SKILLS, PUPILS, ASSIGNMENTS, ANSWERS = 30, 100, 100, 201
PORT = int(os.environ["PORT"])
PASSWORD = "only for this test"


class Person:
    def __init__(self):
        self.cookie = ""
        self.connection = http.client.HTTPConnection("127.0.0.1", PORT, timeout=60)

    def call(self, export, status=200, **arguments):
        headers = {
            "content-type": "application/json",
            "origin": f"http://127.0.0.1:{PORT}",
            "idempotency-key": str(uuid.uuid4()),
            "cookie": self.cookie,
        }
        self.connection.request("POST", f"/_calls/{export}", json.dumps(arguments), headers)
        reply = self.connection.getresponse()
        body = reply.read()
        assert reply.status == status, (export, reply.status, body)
        self.cookie = reply.getheader("set-cookie", self.cookie).split(";")[0]
        return json.loads(body)


def problem_in(pupil, class_id, skill):
    pupil.call("practice/choose", class_id=class_id, skill_id=skill)
    return pupil.call("practice/desk", class_id=class_id)["question"]["problem"]


def join(code, name):
    pupil = Person()
    pupil.call("enrollment/sign_up", code=code, name=name, username=name, password=PASSWORD)
    pupil.connection.close()
    return pupil


def assign_everything(teacher, class_id, skill):
    pupil_ids = [it["id"] for it in teacher.call("reports/overview", class_id=class_id)["pupils"]]
    plan = dict(skill=skill, target=50, due="2999-01-01T00:00:00Z", pupil_ids=pupil_ids)
    ids = [teacher.call("assignments/set", class_id=class_id, plan=plan) for _ in range(ASSIGNMENTS)]
    teacher.call("assignments/set", status=400, class_id=class_id, plan=plan)
    teacher.connection.close()
    return ids


def miss_everything(class_id, pupil):
    left = [problem_in(pupil, class_id, skill) for skill in range(1, SKILLS + 1)]
    assert [problem_in(pupil, class_id, skill) for skill in (1, SKILLS)] == [left[0], left[-1]]
    asked = []
    for _ in range(ANSWERS):
        asked.append(pupil.call("practice/desk", class_id=class_id)["question"])
        pupil.call("practice/answer", class_id=class_id, shown=asked[-1], typed="0")
    refusal = pupil.call("practice/answer", status=400, class_id=class_id, shown=asked[0], typed="0")
    assert "too old" in refusal["message"]
    assert pupil.call("practice/answer", class_id=class_id, shown=asked[1], typed="0")["is_repeat"]


def put_away_and_bring_back(teacher, class_id, ids, pupil):
    before = pupil.call("home/courses")[0]["homework"]
    for id in ids:
        teacher.call("assignments/set_away", class_id=class_id, id=id, is_away=True)
    assert pupil.call("home/courses")[0]["homework"] == []
    assert "homework" not in pupil.call("practice/desk", class_id=class_id)

    for id in ids[::2]:
        teacher.call("assignments/set_away", class_id=class_id, id=id, is_away=False)
    assert pupil.call("home/courses")[0]["homework"] == before[::2]
    listed = teacher.call("assignments/list", class_id=class_id)
    assert [it["id"] for it in reversed(listed) if it["assignment"]["is_away"]] == ids[1::2]


def forget_password(teacher, class_id, summary):
    temporary, pupil = "red fox jumps", Person()
    teacher.call("pupils/set_password", class_id=class_id, pupil_id=summary["id"], password=temporary)
    pupil.call("account/sign_in", login=summary["name"], password=temporary)
    pupil.call("reports/work", status=403, class_id=class_id)
    pupil.call("account/change_password", old_password=temporary, new_password=PASSWORD)
    assert len(pupil.call("reports/work", class_id=class_id)["attempts"]) == ANSWERS - 1


def teach():
    teacher = Person()
    teacher.call("account/sign_in", login="admin@example.com", password=PASSWORD)
    class_id = teacher.call("classes/create", name="Full")
    for number in range(1, SKILLS + 1):
        earlier = list(range(1, number))
        details = dict(name=f"Skill {number}", kind="addition", low=1, high=10_000, prerequisites=earlier)
        teacher.call("skills/add", class_id=class_id, details=details)
    code = teacher.call("classes/heading", class_id=class_id)["code"]

    teacher.connection.close()  # The server would drop it while it's idle.
    with ThreadPoolExecutor(20) as pool:
        pupils = list(pool.map(lambda n: join(code, f"pupil{n}"), range(PUPILS)))
        ids = assign_everything(teacher, class_id, skill=1)
        list(pool.map(lambda pupil: miss_everything(class_id, pupil), pupils))

    overview = teacher.call("reports/overview", class_id=class_id)
    assert [(it["answered"], it["roots"]) for it in overview["pupils"]] == [(ANSWERS, [1])] * PUPILS

    # Her first three misses are in the last skill, and send her on a detour to the first.
    listed = teacher.call("assignments/list", class_id=class_id)
    assert [(it["id"], it["pupil_count"]) for it in listed] == [(id, PUPILS) for id in reversed(ids)]
    report = teacher.call("assignments/report", class_id=class_id, id=ids[-1])
    assert [it["tally"]["answered"] for it in report["entries"]] == [ANSWERS - 3] * PUPILS
    pupils[-1].connection.close()
    homework = pupils[-1].call("home/courses")[0]["homework"]
    assert [it["tally"]["answered"] for it in homework] == [ANSWERS - 3] * ASSIGNMENTS

    put_away_and_bring_back(teacher, class_id, ids, pupils[-1])
    forget_password(teacher, class_id, overview["pupils"][0])
    first_skill = overview["curriculum"]["skills"][0]
    teacher.call("skills/remove", class_id=class_id, seen=first_skill, warned_of=ASSIGNMENTS)
    assert teacher.call("assignments/list", class_id=class_id) == []
    overview = teacher.call("reports/overview", class_id=class_id)
    assert [it["trail"] for it in overview["pupils"]] == [[SKILLS]] * PUPILS

    assign_everything(teacher, class_id, skill=SKILLS)
    teacher.call("pupils/remove", class_id=class_id, pupil_id=overview["pupils"][0]["id"])
    listed = teacher.call("assignments/list", class_id=class_id)
    assert [it["pupil_count"] for it in listed] == [PUPILS - 1] * ASSIGNMENTS

    teacher.call("classes/delete", class_id=class_id)
    assert teacher.call("classes/list") == []


def wait_until_listening():
    for _ in range(300):
        try:
            return Person().connection.connect()
        except ConnectionRefusedError:
            time.sleep(0.1)
    raise SystemExit("The server didn't start.")


with tempfile.TemporaryDirectory() as folder:
    settings = dict(os.environ, DATA=f"{folder}/data", ADMIN_EMAIL="admin@example.com", ADMIN_PASSWORD=PASSWORD)
    with subprocess.Popen([os.environ["PROGRAM"]], env=settings, stderr=subprocess.DEVNULL) as server:
        try:
            wait_until_listening()
            teach()
        finally:
            server.terminate()
