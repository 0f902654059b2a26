#!/usr/bin/env python3
"""Plays a round with the most applications and readers on the built server, and kills it twice.

PROGRAM is the server and PORT is a free port. The optional arguments are the shortlist's length and
the panel's size.
"""
import http.client
import json
import os
import random
import subprocess
import sys
import threading
import time
from concurrent.futures import ThreadPoolExecutor

APPLICATIONS, READERS, CLIENTS = 2000, 1000, 8
LENGTH, PANEL = map(int, sys.argv[1:] or [10, 3])
ADMIN = "an-admin-token-for-this-script"

slowest = {}
local = threading.local()


def start():
    env = {**os.environ, "ADMIN_TOKEN": ADMIN}
    with open("server.log", "a") as log:
        started = subprocess.Popen([os.environ["PROGRAM"]], env=env, stdout=subprocess.PIPE, stderr=log)
    assert started.stdout.readline(), "the server didn't start"
    return started


def call(method, path, body=None, token=ADMIN, status=200):
    if getattr(local, "server", None) is not server:
        local.server = server
        local.connection = http.client.HTTPConnection("127.0.0.1", int(os.environ["PORT"]))
    headers = {"authorization": f"Bearer {token}", "content-type": "application/json"}
    began = time.monotonic()
    local.connection.request(method, path, body and json.dumps(body), headers)
    reply = local.connection.getresponse()
    text = reply.read()
    assert reply.status == status, (method, path, reply.status, text)
    route = method + " " + [part for part in path.split("?")[0].split("/") if part.isalpha()][-1]
    slowest[route] = max(slowest.get(route, 0), time.monotonic() - began)
    return json.loads(text) if text else None


def restart():
    global server
    server.kill()
    server.wait()
    server = start()


def judge(tokens):
    """Has these readers take turns until the round is finished. They all agree about merit."""
    while time.monotonic() < deadline:
        for token in tokens:
            handed = call("POST", "/next", token=token)
            if handed["status"] == "finished":
                return
            if handed["status"] == "compare":
                loser, winner = sorted((one["number"] for one in handed["pair"]), key=merit.get)
                call("POST", "/votes", {"winner": winner, "loser": loser}, token, 204)
            else:
                time.sleep(0.002)
    sys.exit("the round didn't finish")


def play():
    with ThreadPoolExecutor(CLIENTS) as pool:
        list(pool.map(judge, [[one["token"] for one in readers[i::CLIENTS]] for i in range(CLIENTS)]))
    return call("GET", f"{path}/shortlist")


def register():
    entries, cursor = [], ""
    while cursor is not None:
        page = call("GET", f"{path}/recusals?from={cursor}")
        entries, cursor = entries + page["recusals"], page.get("next")
    return [(entry["reader"], entry["applications"], entry["reason"]) for entry in entries]


def recuse():
    """One reader uses the largest allowance, and another has a conflict with every application."""
    passer, declarer, reason, entered = readers[0], readers[1], longest["title"], []
    call("PATCH", path, {"passes_per_reader": 100})
    for left in range(100, -1, -1):
        pair = [one["number"] for one in call("POST", "/next", token=passer["token"])["pair"]]
        call("POST", "/passes", {"pair": pair, "reason": reason}, passer["token"], 204 if left else 409)
        entered += [(passer["id"], pair, reason)] if left else []
    for number in best_first:
        call("POST", "/conflicts", {"application": number, "reason": reason}, declarer["token"], 204)
        entered.append((declarer["id"], [number], reason))
    titles = call("GET", "/applications", token=declarer["token"])["applications"]
    assert [one["conflict"] for one in titles] == [True] * APPLICATIONS
    return entered


def open_seats():
    """The panel's size and the number of holders, for each of the first 200 open matches."""
    matches = call("GET", f"{path}/matches?status=open")["matches"]
    return {(one["panel_size"], len(one["holders"])) for one in matches}


def resize():
    """Every reader takes a seat on the largest panel, which then becomes the smallest."""
    call("PATCH", path, {"panel_size": 99})
    for reader in readers:
        call("POST", "/next", token=reader["token"])
    assert max(open_seats()) == (99, 50)
    call("PATCH", path, {"panel_size": 1})
    assert open_seats() == {(1, 0), (1, 1)}
    call("PATCH", path, {"panel_size": PANEL})
    assert open_seats() == {(PANEL, 0), (PANEL, 1)}


def disclose():
    """In the finished round, a reader declares a conflict with every application."""
    for number in best_first:
        call("POST", "/conflicts", {"application": number, "reason": longest["title"]}, readers[2]["token"], 202)
    assert register()[-APPLICATIONS:] == [(readers[2]["id"], [number], longest["title"]) for number in best_first]


def withdraw_a_half():
    """In a new round, LENGTH leaders of one half withdraw in turn, while nobody can judge the other."""
    lopsided = "/rounds/" + call("POST", "/rounds", {**new, "panel_size": 1}, status=201)["id"]
    ann, half = call("POST", f"{lopsided}/readers", {"name": longest["title"]}, status=201), APPLICATIONS // 2
    for number in range(1, APPLICATIONS + 1):
        call("POST", f"{lopsided}/applications", {"title": "A"}, status=201)
        if number <= half:
            call("PUT", f"{lopsided}/applications/{number}/conflicts/{ann['id']}", status=204)
    call("POST", f"{lopsided}/start")
    played = []
    for leader in range(half + 1, APPLICATIONS)[:LENGTH]:
        while (handed := call("POST", "/next", token=ann["token"]))["status"] == "compare":
            winner, loser = (one["number"] for one in handed["pair"])
            call("POST", "/votes", {"winner": winner, "loser": loser}, ann["token"], 204)
            played.append((winner, loser))
        assert (leader, leader + 1) in played
        call("POST", f"{lopsided}/applications/{leader}/withdraw", status=204)


def numbers(shortlist):
    return [place["number"] for place in shortlist["places"]]


best_first = random.Random(1).sample(range(1, APPLICATIONS + 1), APPLICATIONS)
merit = {number: -rank for rank, number in enumerate(best_first)}
deadline = time.monotonic() + 3000
server = start()
try:
    new = {"title": "Large", "shortlist_length": LENGTH, "panel_size": PANEL, "head_start_minutes": 0}
    path = "/rounds/" + call("POST", "/rounds", new, status=201)["id"]

    # Each of these characters is sent as a 12-byte escape.
    longest = {"title": "\U0001F331" * 200, "summary": "\U0001F331" * 20_000}
    for number in range(1, APPLICATIONS + 1):
        call("POST", f"{path}/applications", longest if number <= 20 else {"title": "A"}, status=201)
    assert call("POST", f"{path}/applications", {"title": "A"}, status=409)["error"] == "full"
    assert call("GET", f"{path}/applications/1")["summary"] == longest["summary"]
    assert len(call("GET", f"{path}/applications")["applications"]) == APPLICATIONS

    readers = [call("POST", f"{path}/readers", {"name": f"R{i}"}, status=201) for i in range(READERS)]
    assert call("POST", f"{path}/readers", {"name": "R"}, status=409)["error"] == "full"
    assert len(call("GET", f"{path}/readers")["readers"]) == READERS

    call("POST", f"{path}/start")
    entered = recuse()
    restart()
    assert register() == entered
    call("DELETE", f"{path}/readers/{readers[0]['id']}/passes", status=204)
    call("DELETE", f"{path}/applications/{best_first[0]}/conflicts/{readers[1]['id']}", status=204)
    assert register() == entered[101:]
    assert call("GET", f"{path}/matches?status=short_of_readers")["matches"] == []
    resize()
    shortlist = play()
    assert numbers(shortlist) == best_first[:LENGTH]

    # The bracket is 11 matches deep, and a unanimous match takes only a bare majority.
    comparisons = shortlist["comparisons"]
    assert len(comparisons) <= APPLICATIONS - 1 + (LENGTH - 1) * 10
    assert all((one["votes_for"], one["votes_against"]) == (PANEL // 2 + 1, 0) for one in comparisons)
    for size in [99, 1, PANEL]:
        assert call("PATCH", path, {"panel_size": size})["status"] == "finished"
    disclose()
    restart()
    assert call("GET", f"{path}/shortlist") == shortlist

    call("POST", f"{path}/applications/{best_first[0]}/withdraw", status=204)
    assert call("GET", f"{path}/shortlist")["comparisons"] == comparisons
    entrant = call("GET", f"{path}/matches?status=settled")["matches"][0]["pair"]
    winner = max(entrant, key=lambda one: len(one["voters"]))
    call("PUT", f"{path}/applications/{winner['number']}/conflicts/{winner['voters'][0]}", status=204)
    assert numbers(play()) == best_first[1 : LENGTH + 1]
    withdraw_a_half()

    server.terminate()
    assert server.wait(10) == 0, "the server didn't stop cleanly"
finally:
    server.kill()

print(len(comparisons), "comparisons. The slowest calls, in ms:")
print({route: round(seconds * 1000) for route, seconds in slowest.items()})
