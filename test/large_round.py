#!/usr/bin/env python3
"""Tries the built server at its limits, and prints each route's slowest call.

One round has the most applications and readers, and the longest texts. In it, this script:
- fills the register with passes and conflicts, kills the server, and takes some of them back
- seats every reader on the largest panel, and then shrinks it
- has several clients judge at once, and checks the places and the number of matches
- changes the finished round's panel, discloses every application, and kills the server again
- withdraws the winner, strikes out a vote, and plays to the end again

In a second round, one half's leaders withdraw in turn, and each replacement has to be sought at once.

PROGRAM is the server and PORT is a free port. The optional arguments are the shortlist's length and
the panel's size.
"""
import http.client
import json
import os
import random
import subprocess
import sys
import threading
import time
from concurrent.futures import ThreadPoolExecutor

APPLICATIONS, READERS, PASSES, CLIENTS = 2000, 1000, 100, 8
LENGTH, PANEL = map(int, sys.argv[1:] or [10, 3])
ADMIN = "an-admin-token-for-this-script"
DEADLINE = time.monotonic() + 3000

# Each of these characters is sent as a 12-byte escape. A line is a title, a name or a reason.
LONGEST_LINE, LONGEST_SUMMARY = "\U0001F331" * 200, "\U0001F331" * 20_000

# The readers all agree on this order.
BEST_FIRST = random.Random(1).sample(range(1, APPLICATIONS + 1), APPLICATIONS)
RANK = {number: rank for rank, number in enumerate(BEST_FIRST)}


class Server:
    """The running program, with a connection to it for each thread."""

    def __init__(self):
        self.slowest = {}
        self.start()

    def start(self):
        env = {**os.environ, "ADMIN_TOKEN": ADMIN}
        with open("server.log", "a") as log:
            self.process = subprocess.Popen([os.environ["PROGRAM"]], env=env, stdout=subprocess.PIPE, stderr=log)
        assert self.process.stdout.readline(), "the server didn't start"
        self.local = threading.local()

    def kill(self):
        self.process.kill()
        self.process.wait()

    def restart(self):
        self.kill()
        self.start()

    def stop(self):
        self.process.terminate()
        assert self.process.wait(10) == 0, "the server didn't stop cleanly"

    def call(self, method, path, body=None, token=ADMIN, status=200):
        if not hasattr(self.local, "connection"):
            self.local.connection = http.client.HTTPConnection("127.0.0.1", int(os.environ["PORT"]))
        headers = {"authorization": f"Bearer {token}", "content-type": "application/json"}
        began = time.monotonic()
        self.local.connection.request(method, path, body and json.dumps(body), headers)
        reply = self.local.connection.getresponse()
        text = reply.read()
        assert reply.status == status, (method, path, reply.status, text)
        route = method + " " + [part for part in path.split("?")[0].split("/") if part.isalpha()][-1]
        self.slowest[route] = max(self.slowest.get(route, 0), time.monotonic() - began)
        return json.loads(text) if text else None


def new_round(server, panel):
    """Returns its path."""
    new = {"title": "Large", "shortlist_length": LENGTH, "panel_size": panel, "head_start_minutes": 0}
    return "/rounds/" + server.call("POST", "/rounds", new, status=201)["id"]


def register(server, path):
    entries, cursor = [], ""
    while cursor is not None:
        page = server.call("GET", f"{path}/recusals?from={cursor}")
        entries, cursor = entries + page["recusals"], page.get("next")
    return [(entry["reader"], entry["applications"], entry["reason"]) for entry in entries]


def open_seats(server, path):
    """The panel's size and the number of holders, for each of the first 200 open matches."""
    matches = server.call("GET", f"{path}/matches?status=open")["matches"]
    return {(one["panel_size"], len(one["holders"])) for one in matches}


def places(shortlist):
    return [place["number"] for place in shortlist["places"]]


def judge(server, readers):
    """Has these readers take turns until the round is finished."""
    while time.monotonic() < DEADLINE:
        for reader in readers:
            handed = server.call("POST", "/next", token=reader["token"])
            if handed["status"] == "finished":
                return
            if handed["status"] == "compare":
                winner, loser = sorted((one["number"] for one in handed["pair"]), key=RANK.get)
                server.call("POST", "/votes", {"winner": winner, "loser": loser}, reader["token"], 204)
            else:
                time.sleep(0.002)
    sys.exit("the round didn't finish")


def play(server, path, readers):
    """Shares the readers among the clients, and returns the shortlist that they finish with."""
    with ThreadPoolExecutor(CLIENTS) as pool:
        list(pool.map(lambda client: judge(server, readers[client::CLIENTS]), range(CLIENTS)))
    return server.call("GET", f"{path}/shortlist")


# The steps, in the order that `main` takes them.


def enter_applications(server, path):
    longest = {"title": LONGEST_LINE, "summary": LONGEST_SUMMARY}
    for number in range(1, APPLICATIONS + 1):
        server.call("POST", f"{path}/applications", longest if number <= 20 else {"title": "A"}, status=201)
    assert server.call("POST", f"{path}/applications", {"title": "A"}, status=409)["error"] == "full"
    assert server.call("GET", f"{path}/applications/1")["summary"] == LONGEST_SUMMARY
    assert len(server.call("GET", f"{path}/applications")["applications"]) == APPLICATIONS


def add_readers(server, path):
    readers = [server.call("POST", f"{path}/readers", {"name": f"R{i}"}, status=201) for i in range(READERS)]
    assert server.call("POST", f"{path}/readers", {"name": "R"}, status=409)["error"] == "full"
    assert len(server.call("GET", f"{path}/readers")["readers"]) == READERS
    return readers


def recuse(server, path, passer, declarer):
    """One reader uses the largest allowance, and another has a conflict with every application."""
    reason, entered = LONGEST_LINE, []
    server.call("PATCH", path, {"passes_per_reader": PASSES})
    for left in range(PASSES, -1, -1):
        pair = [one["number"] for one in server.call("POST", "/next", token=passer["token"])["pair"]]
        server.call("POST", "/passes", {"pair": pair, "reason": reason}, passer["token"], 204 if left else 409)
        entered += [(passer["id"], pair, reason)] if left else []
    for number in BEST_FIRST:
        server.call("POST", "/conflicts", {"application": number, "reason": reason}, declarer["token"], 204)
        entered.append((declarer["id"], [number], reason))
    titles = server.call("GET", "/applications", token=declarer["token"])["applications"]
    assert [one["conflict"] for one in titles] == [True] * APPLICATIONS

    server.restart()
    assert register(server, path) == entered
    server.call("DELETE", f"{path}/readers/{passer['id']}/passes", status=204)
    server.call("DELETE", f"{path}/applications/{BEST_FIRST[0]}/conflicts/{declarer['id']}", status=204)
    assert register(server, path) == entered[PASSES + 1 :]
    assert server.call("GET", f"{path}/matches?status=short_of_readers")["matches"] == []


def resize(server, path, readers):
    """Every reader takes a seat on the largest panel, which then becomes the smallest."""
    server.call("PATCH", path, {"panel_size": 99})
    for reader in readers:
        server.call("POST", "/next", token=reader["token"])
    assert max(open_seats(server, path)) == (99, 50)
    server.call("PATCH", path, {"panel_size": 1})
    assert open_seats(server, path) == {(1, 0), (1, 1)}
    server.call("PATCH", path, {"panel_size": PANEL})
    assert open_seats(server, path) == {(PANEL, 0), (PANEL, 1)}


def find_shortlist(server, path, readers):
    shortlist = play(server, path, readers)
    assert places(shortlist) == BEST_FIRST[:LENGTH]

    # The bracket is 11 matches deep, and a unanimous match takes only a bare majority.
    comparisons = shortlist["comparisons"]
    assert len(comparisons) <= APPLICATIONS - 1 + (LENGTH - 1) * 10
    assert all((one["votes_for"], one["votes_against"]) == (PANEL // 2 + 1, 0) for one in comparisons)
    return shortlist


def keep_shortlist(server, path, discloser, shortlist):
    """New panels, a disclosure of every application and a kill leave a finished round as it was."""
    for size in [99, 1, PANEL]:
        assert server.call("PATCH", path, {"panel_size": size})["status"] == "finished"
    for number in BEST_FIRST:
        server.call("POST", "/conflicts", {"application": number, "reason": LONGEST_LINE}, discloser["token"], 202)
    disclosed = [(discloser["id"], [number], LONGEST_LINE) for number in BEST_FIRST]
    assert register(server, path)[-APPLICATIONS:] == disclosed
    server.restart()
    assert server.call("GET", f"{path}/shortlist") == shortlist


def reopen(server, path, readers, shortlist):
    """The winner withdraws, a conflict strikes out a vote, and the others each move up a place."""
    server.call("POST", f"{path}/applications/{BEST_FIRST[0]}/withdraw", status=204)
    assert server.call("GET", f"{path}/shortlist")["comparisons"] == shortlist["comparisons"]
    entrants = server.call("GET", f"{path}/matches?status=settled")["matches"][0]["pair"]
    winner = max(entrants, key=lambda one: len(one["voters"]))
    server.call("PUT", f"{path}/applications/{winner['number']}/conflicts/{winner['voters'][0]}", status=204)
    assert places(play(server, path, readers)) == BEST_FIRST[1 : LENGTH + 1]


def withdraw_a_half(server):
    """In a new round, LENGTH leaders of one half withdraw in turn, while nobody can judge the other."""
    path, half = new_round(server, panel=1), APPLICATIONS // 2
    ann = server.call("POST", f"{path}/readers", {"name": LONGEST_LINE}, status=201)
    for number in range(1, APPLICATIONS + 1):
        server.call("POST", f"{path}/applications", {"title": "A"}, status=201)
        if number <= half:
            server.call("PUT", f"{path}/applications/{number}/conflicts/{ann['id']}", status=204)
    server.call("POST", f"{path}/start")
    played = []
    for leader in range(half + 1, APPLICATIONS)[:LENGTH]:
        while (handed := server.call("POST", "/next", token=ann["token"]))["status"] == "compare":
            winner, loser = (one["number"] for one in handed["pair"])
            server.call("POST", "/votes", {"winner": winner, "loser": loser}, ann["token"], 204)
            played.append((winner, loser))
        assert (leader, leader + 1) in played
        server.call("POST", f"{path}/applications/{leader}/withdraw", status=204)


def main():
    server = Server()
    try:
        path = new_round(server, PANEL)
        enter_applications(server, path)
        readers = add_readers(server, path)
        server.call("POST", f"{path}/start")
        recuse(server, path, passer=readers[0], declarer=readers[1])
        resize(server, path, readers)
        shortlist = find_shortlist(server, path, readers)
        keep_shortlist(server, path, readers[2], shortlist)
        reopen(server, path, readers, shortlist)
        withdraw_a_half(server)
        server.stop()
    finally:
        server.kill()

    print(len(shortlist["comparisons"]), "comparisons. The slowest calls, in ms:")
    print({route: round(seconds * 1000) for route, seconds in server.slowest.items()})


if __name__ == "__main__":
    main()
