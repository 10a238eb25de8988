#!/usr/bin/env python3
# Starts the built server on data that it saved before there were accomplices. That has a court of
# six, whose first game Cy won as the forger. Their second is in round 2, and Flo has forged twice.
import json, os, subprocess, tarfile, time, urllib.request

URL, CODE = os.environ["URL"], "QZFXCN"
NAMES = ["Ann", "Bo", "Cy", "Di", "Ed", "Flo"]


def signed_in(name):
    browser = urllib.request.build_opener(urllib.request.HTTPCookieProcessor())

    def call(export, **args):
        headers = {"content-type": "application/json", "origin": URL}
        request = urllib.request.Request(f"{URL}/_calls/{export}", json.dumps(args).encode(), headers)
        return json.load(browser.open(request, timeout=30))

    call("account/sign_in", name=name, password="a-password")
    return call


def wait_for_server():
    for _ in range(600):
        try:
            return urllib.request.urlopen(f"{URL}/healthz", timeout=30)
        except OSError:
            time.sleep(0.1)
    raise SystemExit("the server didn't start")


# Everyone tells the truth and votes for Flo, who votes for Ann.
def plain_move(sight):
    round, place = divmod(sight["step"], 5)
    if place == 0:
        return {"seal": {"gate": "rose", "wax": 1}}
    if place in (1, 2):
        return {"pass": None}
    if place == 3:
        return {"tell": {"accounts": [note["account"] for note in sight["notes"][round]]}}
    return "ready" if round < 2 else {"vote": 0 if sight["my_seat"] == 5 else 5}


def expect_chronicle(call, standings, games):
    chronicle = call("chronicle/read", code=CODE)
    rows = [(row["name"], row["wins"], row["escapes"]) for row in chronicle["standings"]]
    past = [(game["forger"], game.get("accomplice"), game["outcome"]) for game in chronicle["games"]]
    assert rows == list(zip(NAMES, standings, [0, 0, 1, 0, 0, 0])) and past == games, chronicle


def check():
    wait_for_server()
    people = [signed_in(name) for name in NAMES]
    ann, first_game = people[0], ("Cy", None, "escaped")
    assert ann("seating/visit", code=CODE)["hall"]["plays_with_accomplice"] is False
    expect_chronicle(ann, [0, 0, 1, 0, 0, 0], [first_game])

    for step in range(7, 15):
        for name, call in zip(NAMES, people):
            sight = call("games/watch", code=CODE, number=2)
            role = "forger" if name == "Flo" else "honest"
            assert (sight["step"], sight["has_accomplice"], sight["role"]) == (step, False, role), sight
            call("games/make_move", code=CODE, number=2, step=step, move=plain_move(sight))

    expect_chronicle(ann, [1, 1, 2, 1, 1, 0], [("Flo", None, "unmasked"), first_game])


os.mkdir("data", 0o700)
with tarfile.open(os.path.join(os.path.dirname(__file__), "before_accomplices.tgz")) as saved:
    saved.extractall("data")

server = subprocess.Popen([os.environ["PROGRAM"]], env={**os.environ, "DATA": "data"})
try:
    check()
finally:
    server.terminate()
    server.wait()
