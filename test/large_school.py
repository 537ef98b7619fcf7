#!/usr/bin/env python3
"""Runs a large school's day through the built server, with eight teachers' worth of calls at once.

It has 1,200 children, 200 heats of 30, and a fun run that everyone finishes. The board has to
match totals that are worked out here, both before and after the server is killed. Then the whole
school is drawn into 400 heats, and runs them. A second such draw is run, and deleted.
"""
import json
import os
import random
import subprocess
import time
import urllib.error
import urllib.request
from concurrent.futures import ThreadPoolExecutor
from contextlib import contextmanager

URL = os.environ["URL"]
JUDGE = {"email": "judge@example.com", "password": "a-long-password"}
COLORS = ["red", "orange", "yellow", "green", "teal", "blue", "purple", "pink"]
judge = urllib.request.build_opener(urllib.request.HTTPCookieProcessor())
visitor = urllib.request.build_opener()


def call(caller, route, **arguments):
    headers = {"content-type": "application/json", "origin": URL}
    request = urllib.request.Request(f"{URL}/_calls/{route}", json.dumps(arguments).encode(), headers)
    with caller.open(request, timeout=30) as reply:
        return json.loads(reply.read() or "null")


@contextmanager
def running_server():
    settings = {"ADMIN_EMAIL": JUDGE["email"], "ADMIN_PASSWORD": JUDGE["password"]}
    server = subprocess.Popen([os.environ["PROGRAM"]], env=os.environ | settings, stderr=subprocess.DEVNULL)
    try:
        for _ in range(300):
            try:
                visitor.open(f"{URL}/healthz", timeout=5).close()
                break
            except OSError:
                time.sleep(0.1)
        yield
    finally:
        server.kill()
        server.wait()


def enroll():
    for color in COLORS:
        house = call(judge, "houses/add", details={"name": color, "color": color})
        for room in range(10):
            names = "\n".join(f"Pupil {color} {n}" for n in range(15))
            call(judge, "children/add", names=names, class_name=f"Room {room}", house_id=house)
    return [row["child"] for row in call(judge, "progress/everyone")]


def hold(heat):
    return finish(call(judge, "events/add", details={"name": "Heat"}), heat)


def finish(event, heat):
    order = [{"child_id": child["id"]} for child in heat]
    call(judge, "results/enter", id=event, change={"was": [], "now": order})
    call(judge, "results/confirm", seen=call(judge, "sheet/of_event", id=event)["event"])
    return event, order


def line_ups():
    heats = [it for it in call(judge, "events/list") if it["details"]["name"].startswith("Sacks")]
    assert [it["details"]["name"] for it in heats] == [f"Sacks, heat {n + 1}" for n in range(400)]
    return {it["id"]: call(judge, "line_ups/of_event", id=it["id"]) for it in heats}


def draw_everyone(roster):
    call(judge, "draws/add", details={"name": "Sacks"}, classes=[f"Room {n}" for n in range(10)], lanes=3)
    drawn = line_ups()
    assert sorted(child["id"] for heat in drawn.values() for child in heat) == sorted(child["id"] for child in roster)
    assert all(len(heat) == len({child["house"]["id"] for child in heat}) == 3 for heat in drawn.values())
    return drawn


def run_and_delete_a_draw():
    """The request has every heat in it, so each has an order and the longest texts that fit."""
    program, board, others = call(judge, "events/list"), call(visitor, "board/current"), line_ups()
    details = {"name": "🌧" * 50, "location": "🌧" * 40}
    call(judge, "draws/add", details=details, classes=[f"Room {n}" for n in range(10)], lanes=3)
    ids = [it["id"] for it in call(judge, "events/list")[len(program):]]
    with ThreadPoolExecutor(8) as teachers:
        list(teachers.map(lambda id: finish(id, call(judge, "line_ups/of_event", id=id)), ids))
    seen = call(judge, "draws/deletion", heat_id=ids[0])
    assert len(seen["heats"]) == 400 and call(visitor, "board/current") != board
    call(judge, "draws/remove", seen=seen)
    assert (call(judge, "events/list"), call(visitor, "board/current"), line_ups()) == (program, board, others)


def mark_away(child):
    call(judge, "children/set_away", id=child["id"], is_away=True)


def start_over(clearing):
    contents = call(judge, "set_up/overview")["contents"]
    call(judge, "set_up/start_over", seen=contents, clearing=clearing)
    check_board(dict.fromkeys(COLORS, 0))


def check_refused(reason, route, /, **arguments):
    try:
        call(judge, route, **arguments)
    except urllib.error.HTTPError as refusal:
        assert reason in refusal.read().decode(), route
    else:
        raise AssertionError(f"{route} wasn't refused")


def check_names_stay_private(house):
    """Each search is as long as it can be, since the clash comes last."""
    check_refused("a child's name", "events/add", details={"name": "Pupil pink 14 again"})
    call(judge, "events/add", details={"name": "Rerun", "location": "By Newcomer Zed"})
    names = "\n".join([f"Newcomer {n}" for n in range(199)] + ["Newcomer Zed"])
    check_refused("Families can see", "children/add", names=names, class_name="Room 0", house_id=house)


def expected_totals(roster, heats):
    earned = {child["id"]: [] for child in roster}
    for heat in heats:
        for child, points in zip(heat, [10, 7, 5, 3, 2] + [1] * len(heat)):
            earned[child["id"]].append(points)
    totals = dict.fromkeys(COLORS, 0)
    for child in roster:
        totals[child["house"]["name"]] += 5 + sum(sorted(earned[child["id"]])[-3:])
    return totals


def check_board(expected):
    board = call(visitor, "board/current")
    totals = {row["house"]["name"]: row["total"] for row in board["standings"]}
    assert totals == expected, (totals, expected)
    best_first = sorted(expected.values(), reverse=True)
    places = [(row["place"], row["total"]) for row in board["standings"]]
    assert places == [(best_first.index(total) + 1, total) for total in best_first], places
    assert "Pupil" not in json.dumps(board)


with running_server():
    call(judge, "account/sign_in", **JUDGE)
    roster = enroll()
    heats = [random.Random(seed).sample(roster, 30) for seed in range(200)]
    with ThreadPoolExecutor(8) as teachers:
        list(teachers.map(hold, heats))

    # Correcting the fun run is the largest request, since it has the whole school in it twice.
    fun_run, order = hold(roster)
    order = [finisher | {"is_tied": False} for finisher in order]
    call(judge, "results/correct", id=fun_run, change={"was": order, "now": order[::-1]}, reason="Upside down")
    expected = expected_totals(roster, heats + [roster[::-1]])
    drawn = draw_everyone(roster)
    check_board(expected)
    check_names_stay_private(roster[0]["house"]["id"])

with running_server():
    check_board(expected)
    with ThreadPoolExecutor(8) as teachers:
        list(teachers.map(mark_away, roster))
    start_over("results")
    assert line_ups() == drawn and len(call(judge, "line_ups/next_events")) == 1200
    assert sum(it["size"] for it in call(judge, "line_ups/openings", for_child_id=roster[0]["id"])) == 1200
    assert [row["participation"] for row in call(judge, "progress/everyone")] == ["waiting"] * 1200

    with ThreadPoolExecutor(8) as teachers:
        list(teachers.map(hold, heats + [roster]))
        finished = list(teachers.map(finish, drawn.keys(), drawn.values()))
    (first, order), (_, last_order) = finished[0], finished[-1]
    change = {"was": [it | {"is_tied": False} for it in order], "now": last_order}
    check_refused("Sacks, heat 400", "results/correct", id=first, change=change, reason="Mixed up")
    run_and_delete_a_draw()
    start_over("results_and_roster")
    assert not any(line_ups().values())
