#!/usr/bin/env python3
"""Plays a drill of the largest scenario on the built server, with the largest team.

Everyone runs every check twice, all at once. In a second drill they take turns, each waiting for the
last, which is the longest that a drill can take. In a third, every check but the first is a follow-up
to those before it, and there are ten updates. A fourth is left running, with a request for every
check. The server is then killed, and each debrief and request has to be right once it's back.
"""
import json
import os
import re
import subprocess
import time
import urllib.error
import urllib.request
import uuid
from concurrent.futures import ThreadPoolExecutor
from pathlib import Path

URL = os.environ["URL"]
LOG = Path("server.log")
PASSWORD = "a-long-password"
TEAM_SIZE, CHECKS, CAUSES, MINUTES, UPDATES = 40, 40, 12, 240, 10


def wait_for(find):
    for _ in range(600):
        if found := find():
            return found
        time.sleep(0.05)
    raise SystemExit(f"gave up waiting:\n{LOG.read_text()[-2000:]}")


def is_up():
    try:
        return urllib.request.urlopen(f"{URL}/healthz", timeout=5)
    except OSError:
        return None


def start_server():
    settings = {"ADMIN_EMAIL": "lee@example.com", "ADMIN_PASSWORD": PASSWORD, "SMTP": "log"}
    with LOG.open("a") as log:
        return subprocess.Popen([os.environ["PROGRAM"]], env=os.environ | settings, stdout=log, stderr=log)


class Client:
    cookie = ""

    def call(self, export, **arguments):
        headers = {
            "Content-Type": "application/json",
            "Cookie": self.cookie,
            "Idempotency-Key": str(uuid.uuid4()),
            "Origin": URL,
        }
        request = urllib.request.Request(f"{URL}/_calls/{export}", json.dumps(arguments).encode(), headers)
        try:
            reply = urllib.request.urlopen(request, timeout=30)
        except urllib.error.HTTPError as refusal:
            raise SystemExit(f"{export}: {refusal.code} {refusal.read()}")
        if cookies := reply.headers.get_all("Set-Cookie"):
            self.cookie = "; ".join(cookie.split(";")[0] for cookie in cookies)
        return json.loads(reply.read() or "null")


def signed_in(email):
    client = Client()
    client.call("account/sign_in", email=email, password=PASSWORD)
    return client


def invited(leader, number):
    email = f"responder-{number}@example.com"
    leader.call("people/invite", name=f"Responder {number}", email=email, role="responder")
    code = wait_for(lambda: re.findall(r"/reset#([\w-]+)", LOG.read_text())[number:])[0]
    Client().call("reset/set_password", code=code, password=PASSWORD)
    return signed_in(email)


def largest_scenario():
    def name(number):
        return f"{number:02}".ljust(120, "é")

    return {
        "title": name(0),
        "briefing": "é" * 4000,
        "target": MINUTES,
        "causes": [{"id": i, "name": name(i)} for i in range(CAUSES)],
        "true_cause_id": 3,
        "explanation": "é" * 4000,
        "checks": [
            {"id": i, "name": name(i), "area": "feed", "minutes": MINUTES, "finding": "é" * 1000, "is_key": True}
            for i in range(CHECKS)
        ],
    }


def unfolding_scenario():
    scenario = largest_scenario()
    for check in scenario["checks"]:
        check["leads"] = list(range(check["id"]))[-3:]
    scenario["updates"] = [{"id": i, "minute": MINUTES - i, "text": "é" * 1000} for i in range(UPDATES)]
    return scenario


def respond(responder, drill, numbers):
    for check in numbers:
        for _ in range(2):
            responder.call("checks/run", id=drill, check=check)
        responder.call("board/post", id=drill, about=check, text="é" * 1000)
    responder.call("causes/back", id=drill, cause=3)


def start_drill(leader, team, written):
    scenario = leader.call("library/add", written=written)
    drill = leader.call("drills/open", scenario_id=scenario)
    code = leader.call("room/get", id=drill)["code"]
    for responder in team:
        responder.call("team/join", code=code)
    leader.call("drills/start", id=drill)
    return drill


def play(leader, team, written):
    drill = start_drill(leader, team, written)
    numbers = [check["number"] for check in sorted(leader.call("room/get", id=drill)["checks"], key=lambda it: it["name"])]
    with ThreadPoolExecutor(TEAM_SIZE) as pool:
        list(pool.map(lambda responder: respond(responder, drill, numbers), team))
    team[0].call("causes/name", id=drill, cause=3)
    return drill


def play_in_turns(leader, team):
    drill = start_drill(leader, team, largest_scenario())
    for turn, responder in enumerate(team):
        responder.call("checks/wait", id=drill, until=turn * CHECKS * MINUTES)
        for check in range(CHECKS):
            responder.call("checks/run", id=drill, check=check)
        responder.call("board/post", id=drill, about=turn, text="é" * 1000)
    assert team[0].call("room/get", id=drill)["later_notes"] == {"count": TEAM_SIZE - 1, "earliest": 2 * CHECKS * MINUTES}
    assert len(team[0].call("board/notes", id=drill)) == 1
    leader.call("drills/stop", id=drill)
    return drill


def pass_checks_around(leader, team):
    """Everyone at once asks the last responder for every check, and the first then does so again."""
    drill = start_drill(leader, team, largest_scenario())
    asked_id = next(it["id"] for it in team[-1].call("room/get", id=drill)["team"] if it["is_me"])

    def ask_for_all(responder):
        for check in range(CHECKS):
            responder.call("requests/ask", id=drill, check=check, asked_id=asked_id)

    with ThreadPoolExecutor(TEAM_SIZE) as pool:
        list(pool.map(ask_for_all, team[:-1]))
    ask_for_all(team[0])
    return drill


def main():
    server = start_server()
    try:
        wait_for(is_up)
        leader = signed_in("lee@example.com")
        team = [invited(leader, number) for number in range(TEAM_SIZE)]
        drills = [play(leader, team, largest_scenario()), play_in_turns(leader, team), play(leader, team, unfolding_scenario())]
        running = pass_checks_around(leader, team)
        server.kill()
        server.wait()
        server = start_server()
        wait_for(is_up)
        debrief, longest, unfolded = [leader.call("debrief/get", id=drill) for drill in drills]
        room = leader.call("room/get", id=running)
    finally:
        server.kill()
        server.wait()

    assert debrief["verdict"] == "solved"
    assert debrief["team_time"] == CHECKS * MINUTES
    assert [lane["clock"] for lane in debrief["timeline"]["lanes"]] == [CHECKS * MINUTES] * TEAM_SIZE
    assert len(debrief["timeline"]["events"]) == TEAM_SIZE * (2 * CHECKS + 1)

    ends = [(turn + 1) * CHECKS * MINUTES for turn in range(TEAM_SIZE)]
    assert longest["team_time"] == ends[-1]
    for lane in longest["timeline"]["lanes"]:
        assert lane["board_minutes"] == [end if end <= lane["clock"] else None for end in ends]

    assert unfolded["team_time"] == CHECKS * MINUTES and unfolded["never_posted"] == []
    updates = [event["minute"] for event in unfolded["timeline"]["events"] if event.get("name") is None]
    assert updates == list(range(MINUTES - UPDATES + 1, MINUTES + 1))

    requests = [(it["request"]["asker"]["name"], it["request"]["asked"]["name"]) for it in room["checks"]]
    assert requests == [("Responder 0", f"Responder {TEAM_SIZE - 1}")] * CHECKS and room["team_time"] == 0


main()
