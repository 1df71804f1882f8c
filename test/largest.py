#!/usr/bin/env python3
"""Takes the largest game that the limits allow through every route of the built server."""
import http.client
import json
import os
import subprocess
import time

slowest = {}


def start():
    server = subprocess.Popen([os.environ["PROGRAM"]], stdout=subprocess.PIPE, stderr=subprocess.DEVNULL)
    assert server.stdout.readline(), "the server didn't start"
    return server, http.client.HTTPConnection("127.0.0.1", int(os.environ["PORT"]))


def call(label, token, method, path, body=None):
    began = time.monotonic()
    headers = {"content-type": "application/json"}
    if token:
        headers["authorization"] = f"Bearer {token}"
    connection.request(method, path, None if body is None else json.dumps(body), headers)
    reply = connection.getresponse()
    text = reply.read()
    assert reply.status < 300, (label, reply.status, text)
    slowest[label] = max(slowest.get(label, 0), time.monotonic() - began)
    return json.loads(text) if text else None


def long_name(prefix, number):
    return f"{prefix}{number}".ljust(32, "-")


def operator(satellite):
    """Ann operates every satellite but one, so that Bob can read as a rival."""
    return "bob" if satellite == long_name("s", 20) else "ann"


def set_up():
    """Makes 16 tracks of 32 crossings, and 30 satellites in groups that meet at every crossing."""
    crossings = [{"name": long_name("c", i), "mark": 41 + i} for i in range(32)]
    tracks = [{"name": long_name("t", i), "lap_hours": 168, "crossings": crossings} for i in range(16)]
    game = "/games/" + call("create", ida, "POST", "/games", {"title": "\U0001f6f0" * 80, "tracks": tracks})["id"]
    partners = {}
    for mark, size in enumerate([10, 4, 3, 3, 2, 2, 2, 2, 2]):
        group = [long_name("s", len(partners) + i) for i in range(size)]
        for i, name in enumerate(group):
            partners[name] = (group[i - 1], 72 - mark)
            body = {"name": name, "operator": operator(name), "track": long_name("t", i), "mark": mark,
                    "offset_m": 50_000, "drift_m_per_hour": 100, "fuel": 100}
            call("place", ida, "POST", f"{game}/satellites", body)
    call("start", ida, "POST", f"{game}/start")
    return game, partners


def play(game, partners):
    """Has each satellite drop 29 burns, spend all of its fuel a unit at a time and make 30 proposals."""
    burn = {"hour": 7, "direction": "ahead", "fuel": 1}
    for name in partners:
        token, burns = tokens[operator(name)], f"{game}/satellites/{name}/burns"
        for number in range(29 + 99):
            last = call("burn", token, "POST", burns, {**burn, "shared": True})
            if number < 29:
                call("cancel", token, "DELETE", f"{burns}/{last['id']}")
    proposals = []
    for name, (partner, hour) in partners.items():
        body = {"from": name, "to": partner, "pass_hour": hour, "ask": burn, "note": "\U0001f6f0" * 200}
        bodies = [body] * 29 + [{**body, "offer": burn}]  # An offer holds the last unit of fuel.
        proposals += [call("propose", tokens[operator(name)], "POST", f"{game}/proposals", it)["id"] for it in bodies]
    assert len(call("proposals", ann, "GET", f"{game}/proposals")["proposals"]) == 900
    for answer, proposal in zip(["decline", "withdraw", "accept"], proposals[-3:]):
        call(answer, ann, "POST", f"{game}/proposals/{proposal}/{answer}")
    call("share", ann, "POST", f"{game}/satellites/{name}/burns/{last['id']}/share")
    call("cancel", ann, "DELETE", f"{game}/satellites/{name}/burns/{last['id']}")
    call("preview", ann, "GET", f"{game}/satellites/{name}/preview?hour=1&direction=behind&fuel=100")


def advise(game, partners):
    """Reads the dodges of two satellites whose last unit is held by an offer that Bob can't see."""
    name = long_name("s", 1)
    partner, hour = partners[name]
    own, rivals = [call("dodges", it, "GET", f"{game}/passes/{hour}/{name}/{partner}")["dodges"] for it in [ann, bob]]
    assert [it["lacks_fuel"] for it in own] == [True, True]
    assert ["lacks_fuel" in it for it in rivals] == [it["fuel"] > 1 for it in own]


def debrief(game, partners):
    """Reads a story that has every forecast, burn and drop so far, and moves once every sweep has been saved."""
    name = long_name("s", 1)
    partner, hour = partners[name]
    path = f"{game}/passes/{hour}/{name}/{partner}"
    call("skip", ida, "POST", f"{game}/skip", {"to_hour": 166})
    story = call("story", ann, "GET", path)
    assert [len(story[it]) for it in ["forecasts", "burns", "dropped", "proposals"]] == [12, 198, 58, 30]

    burns = f"{game}/satellites/{name}/burns"
    late = call("late burn", ann, "POST", burns, {"hour": 167, "direction": "ahead", "fuel": 1, "shared": False})
    call("late share", ann, "POST", f"{burns}/{late['id']}/share")
    call("late cancel", ann, "DELETE", f"{burns}/{late['id']}")
    assert call("story", ann, "GET", path) == story


server, connection = start()
try:
    tokens = {name: call("join", None, "POST", "/join", {"name": name, "password": "a long password"})["token"]
              for name in ["ida", "ann", "bob"]}
    ida, ann, bob = tokens.values()
    game, partners = set_up()
    play(game, partners)
    advise(game, partners)
    warnings = call("warnings", ann, "GET", f"{game}/warnings")
    assert len(warnings["warnings"]) == 1984

    # A crash loses nothing, and doesn't draw the noise again.
    server.kill()
    server.wait()
    server, connection = start()
    assert call("warnings", ann, "GET", f"{game}/warnings") == warnings

    call("report", ann, "GET", f"{game}/report")
    truth = call("truth", ida, "GET", f"{game}/truth")["passes"]
    debrief(game, partners)
    call("skip", ida, "POST", f"{game}/skip", {"to_hour": 168})
    assert call("report", ann, "GET", f"{game}/report")["passes"] == truth and len(truth) == 1984
    assert call("show", ann, "GET", game)["stage"] == "over"
    assert len(call("list", ann, "GET", "/games")["games"]) == 1
    call("delete", ida, "DELETE", game)
    print(", ".join(f"{label} {seconds * 1000:.0f} ms" for label, seconds in slowest.items()))
    # These are the requests whose work grows as the week goes on.
    for label in ["skip", "story", "dodges", "report", "late burn", "late share", "late cancel"]:
        assert slowest[label] < 1, label
finally:
    server.kill()
    server.wait()
