#!/usr/bin/env python3
# Starts the built server on data that earlier builds saved.
import datetime, json, os, subprocess, tarfile, time, urllib.request

URL, CODE = os.environ["URL"], "QZFXCN"
NAMES = ["Ann", "Bo", "Cy", "Di", "Ed", "Flo"]


def signed_in(name):
    browser = urllib.request.build_opener(urllib.request.HTTPCookieProcessor())

    def call(export, **args):
        headers = {"content-type": "application/json", "origin": URL}
        request = urllib.request.Request(f"{URL}/_calls/{export}", json.dumps(args).encode(), headers)
        return json.load(browser.open(request, timeout=30))

    call("account/sign_in", name=name, password="a-password")
    return call


def wait_for_server():
    for _ in range(600):
        try:
            return urllib.request.urlopen(f"{URL}/healthz", timeout=30)
        except OSError:
            time.sleep(0.1)
    raise SystemExit("the server didn't start")


# Everyone tells the truth and votes for Flo, who votes for Ann.
def plain_move(sight):
    round, place = divmod(sight["step"], 5)
    if place == 0:
        return {"seal": {"gate": "rose", "wax": 1}}
    if place in (1, 2):
        return {"pass": None}
    if place == 3:
        return {"tell": {"accounts": [note["account"] for note in sight["notes"][round]]}}
    return "ready" if round < 2 else {"vote": 0 if sight["my_seat"] == 5 else 5}


def expect_chronicle(call, standings, games):
    chronicle = call("chronicle/read", code=CODE)
    rows = [(row["name"], row["wins"], row["escapes"]) for row in chronicle["standings"]]
    past = [(game["forger"], game.get("accomplice"), game["outcome"]) for game in chronicle["games"]]
    assert rows == list(zip(NAMES, standings, [0, 0, 1, 0, 0, 0])) and past == games, chronicle


# A court of six, whose first game Cy won as the forger. Their second is in round 2, and Flo has
# forged twice.
def before_accomplices():
    people = [signed_in(name) for name in NAMES]
    ann, first_game = people[0], ("Cy", None, "escaped")
    assert ann("seating/visit", code=CODE)["hall"]["plays_with_accomplice"] is False
    expect_chronicle(ann, [0, 0, 1, 0, 0, 0], [first_game])

    for step in range(7, 15):
        for name, call in zip(NAMES, people):
            sight = call("games/watch", code=CODE, number=2)
            role = "forger" if name == "Flo" else "honest"
            assert (sight["step"], sight["has_accomplice"], sight["role"]) == (step, False, role), sight
            call("games/make_move", code=CODE, number=2, step=step, move=plain_move(sight))

    expect_chronicle(ann, [1, 1, 2, 1, 1, 0], [("Flo", None, "unmasked"), first_game])


# A court of four, in round 2's sealing. Ann and Bo have sealed.
def before_quiet_times():
    ann, bo, cy, di = [signed_in(name) for name in NAMES[:4]]
    game = {"code": "BBJNDR", "number": 1}

    def quiet_since():
        return [face.get("quiet_since") for face in ann("games/watch", **game)["faces"]]

    def move(call, step):
        call("games/make_move", **game, step=step, move=plain_move(call("games/watch", **game)))

    ann("games/ring_bell", **game, step=5)
    cy("games/answer_bell", **game)
    di("talk/say", code=game["code"], words="Nearly done")
    move(cy, 5)
    assert quiet_since() == [None] * 4, quiet_since()

    before = time.time()
    move(di, 5)
    after = time.time()
    for call in [ann, bo]:
        move(call, 6)

    times = quiet_since()
    assert times == [None, None, times[2], times[2]], times
    began = datetime.datetime.fromisoformat(times[2].replace("Z", "+00:00")).timestamp()
    assert before - 0.001 <= began <= after, (before, began, after)


# Each check is named after its data.
for check in [before_accomplices, before_quiet_times]:
    data = check.__name__
    os.mkdir(data, 0o700)
    with tarfile.open(os.path.join(os.path.dirname(__file__), f"{data}.tgz")) as saved:
        saved.extractall(data)

    server = subprocess.Popen([os.environ["PROGRAM"]], env={**os.environ, "DATA": data})
    try:
        wait_for_server()
        check()
    finally:
        server.terminate()
        server.wait()
