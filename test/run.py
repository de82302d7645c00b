#!/usr/bin/env python3
"""Tries the built server on what a simulation can't show: the largest puzzles, years of schedule,
editors on several cores, a real kill, and memory that's full of junk."""
import datetime
import http.client
import json
import os
import random
import string
import subprocess
import urllib.error
import urllib.request
from concurrent.futures import ThreadPoolExecutor

MAX_BODY = 256 * 1024
PASSWORD = "a long password"
rng = random.Random(1)


def start(**changes):
    settings = {**os.environ, "CHIEF_NAME": "chief", "CHIEF_PASSWORD": PASSWORD, **changes}
    with open("server.log", "ab") as log:
        process = subprocess.Popen(
            [os.environ["PROGRAM"]], env=settings, stdout=subprocess.PIPE, stderr=log)
    assert process.stdout.readline().startswith(b"ready")
    return process


def call(token, method, path, body=None, expected=None):
    headers = {"Content-Type": "application/json"}
    if token:
        headers["Authorization"] = f"Bearer {token}"
    data = None if body is None else json.dumps(body).encode()
    request = urllib.request.Request(os.environ["URL"] + path, data, headers, method=method)
    try:
        reply = urllib.request.urlopen(request, timeout=60)
    except urllib.error.HTTPError as refusal:
        reply = refusal
    text = reply.read()
    assert expected in (None, reply.status), (method, path, reply.status, text[:200])
    return reply.status, json.loads(text) if text else None


def token_from(path, name):
    return call(None, "POST", path, {"name": name, "password": PASSWORD})[1]["token"]


def puzzle(rows):
    """Numbers the grid by itself, so that the server's numbering is checked against another."""
    def is_letter(row, column):
        return 0 <= row < len(rows) and 0 <= column < len(rows[0]) and rows[row][column] != "#"

    clues, number = [], 1
    for row in range(len(rows)):
        for column in range(len(rows[0])):
            starts = [
                direction
                for direction, down, right in [("across", 0, 1), ("down", 1, 0)]
                if is_letter(row, column)
                and is_letter(row + down, column + right)
                and not is_letter(row - down, column - right)
            ]
            clues += [{"number": number, "direction": each, "text": "Clue"} for each in starts]
            number += bool(starts)
    return {"title": "Sample", "grid": rows, "clues": clues}


def random_grid(side, is_black):
    return [
        "".join("#" if is_black(row, column) else rng.choice(string.ascii_uppercase)
                for column in range(side))
        for row in range(side)
    ]


def accepted(editor, body):
    puzzle_id = call(editor, "POST", "/puzzles", body, 201)[1]["id"]
    call(editor, "POST", f"/puzzles/{puzzle_id}/accept", expected=204)
    return puzzle_id


def put_date(editor, puzzle_id, days_ahead, expected=None):
    date = datetime.date.today() + datetime.timedelta(days_ahead)
    return call(editor, "PUT", f"/puzzles/{puzzle_id}/date", {"date": str(date)}, expected)


def swap(editor, puzzle_id, other_id, expected):
    return call(editor, "POST", f"/puzzles/{puzzle_id}/swap", {"with": other_id}, expected)


def largest_puzzle():
    """About a thousand answers, with clues that fill the body."""
    crowded = puzzle(random_grid(50, lambda row, column: (row + 2 * column) % 5 == 1))
    padding = (MAX_BODY - len(json.dumps(crowded))) // len(crowded["clues"])
    for clue in crowded["clues"]:
        clue["text"] += "x" * padding
    return crowded


def try_largest_puzzles(editor):
    crowded = largest_puzzle()
    puzzle_id = accepted(editor, crowded)
    assert call(editor, "GET", f"/puzzles/{puzzle_id}")[1]["clues"] == crowded["clues"]

    # The largest note, with each character escaped, and a revision as large as the puzzle.
    note, revision = "\N{JIGSAW PUZZLE PIECE}" * 2_000, largest_puzzle()
    call(editor, "POST", f"/puzzles/{puzzle_id}/return", {"note": note}, 204)
    call(editor, "PUT", f"/puzzles/{puzzle_id}", revision, 200)
    call(editor, "POST", f"/puzzles/{puzzle_id}/accept?version=2", expected=204)
    shown = call(editor, "GET", f"/puzzles/{puzzle_id}")[1]
    assert shown["grid"] == revision["grid"] and shown["notes"][0]["text"] == note
    put_date(editor, puzzle_id, 10, 204)

    # As many clues as fit, all for the last answer.
    last = {**crowded["clues"][-1], "text": "x"}
    brief = [{**clue, "text": "x"} for clue in crowded["clues"]]
    room = (MAX_BODY - len(json.dumps({**crowded, "clues": brief}))) // (len(json.dumps(last)) + 2)
    call(editor, "POST", "/puzzles", {**crowded, "clues": brief + [last] * room}, 422)

    # A hundred answers of fifty letters, which all clash with a copy.
    open_grid = puzzle(random_grid(50, lambda row, column: False))
    put_date(editor, accepted(editor, open_grid), 10, 204)
    assert len(put_date(editor, accepted(editor, open_grid), 100, 409)[1]["clashes"]) == 100
    assert len(swap(editor, puzzle_id, accepted(editor, open_grid), 409)[1]["clashes"]) == 100

    # Two of the largest trade dates.
    other_id = accepted(editor, largest_puzzle())
    put_date(editor, other_id, 11, 204)
    swap(editor, puzzle_id, other_id, 204)


def try_years_of_schedule(editor, days):
    def schedule(day):
        rows = random_grid(15, lambda row, column: (row, column) in [(7, 4), (4, 7), (7, 10), (10, 7)])
        puzzle_id = accepted(editor, puzzle(rows))
        put_date(editor, puzzle_id, day, 204)
        return puzzle_id

    earlier = [each["id"] for each in read_schedule(editor, "limit=200")]
    with ThreadPoolExecutor(8) as pool:
        added = list(pool.map(schedule, range(10, 10 + days)))
    call(editor, "PUT", "/long-answers", {"min_letters": 9}, 204)
    assert call(editor, "PUT", "/long-answers", {"min_letters": 2}, 409)[1]["clashes"]
    assert len(call(editor, "GET", "/schedule?limit=200")[1]["puzzles"]) == 200
    assert sorted(each["id"] for each in read_schedule(editor, "limit=200")) == sorted(earlier + added)


def read_schedule(editor, query):
    """Returns every page's puzzles, or None if the schedule changed between two pages."""
    shown, cursor = [], ""
    while cursor is not None:
        status, page = call(editor, "GET", f"/schedule?{query}&cursor={cursor}")
        if status != 200:
            assert (status, page["error"]) == (409, "schedule_changed"), page
            return None
        shown, cursor = shown + page["puzzles"], page["next"]
    return shown


def try_a_race(editor):
    """Returns the puzzles that lost."""
    ids = [accepted(editor, puzzle(["CRUCIVERBALIST"])) for _ in range(16)]
    with ThreadPoolExecutor(16) as pool:
        statuses = list(pool.map(lambda at: put_date(editor, ids[at], 10 + at)[0], range(16)))
    assert sorted(statuses) == [204] + [409] * 15, statuses
    return [each for each, status in zip(ids, statuses) if status == 409]


def try_revising_while_accepting(editor):
    ann = token_from("/join", "ann")
    ring, bat = puzzle(["CAT", "O#O", "WAY"]), puzzle(["BAT", "O#O", "WAY"])
    for _ in range(30):
        path = "/puzzles/" + call(ann, "POST", "/puzzles", ring, 201)[1]["id"]
        with ThreadPoolExecutor(2) as pool:
            calls = [pool.submit(call, ann, "PUT", path, bat),
                     pool.submit(call, editor, "POST", path + "/accept?version=1")]
        replies = [each.result() for each in calls]
        outcomes = [body["error"] if status == 409 else status for status, body in replies]
        shown = call(ann, "GET", path)[1]
        assert [shown["grid"], shown["status"], shown["version"], *outcomes] in [
            [ring["grid"], "accepted", 1, "already_accepted", 204],
            [bat["grid"], "submitted", 2, 200, "wrong_version"],
        ], (shown, replies)


def try_swapping_at_once(chief):
    eve = token_from("/join", "eve")
    call(chief, "PUT", "/editors/eve", expected=204)
    dates = ["2140-01-03", "2140-01-05", "2140-01-07"]  # after the years of schedule
    a, b, c = ids = [accepted(eve, puzzle(["CAT", "O#O", "WAY"])) for _ in dates]
    for puzzle_id, date in zip(ids, dates):
        call(eve, "PUT", f"/puzzles/{puzzle_id}/date", {"date": date}, 204)

    def expect_one_on_each_date(shown):
        assert [each["date"] for each in shown] == dates, shown
        assert {each["id"] for each in shown} == set(ids), shown

    def read_at_once():
        expect_one_on_each_date(call(eve, "GET", f"/schedule?from={dates[0]}", expected=200)[1]["puzzles"])

    def read_in_pages():
        shown = read_schedule(eve, f"from={dates[0]}&limit=1")
        if shown is not None:
            expect_one_on_each_date(shown)

    for _ in range(30):
        with ThreadPoolExecutor(6) as pool:
            calls = [pool.submit(swap, eve, a, b, 204), pool.submit(swap, chief, b, c, 204)]
            for _ in range(8):
                calls += [pool.submit(read_at_once), pool.submit(read_in_pages)]
        for each in calls:
            each.result()
        read_at_once()


def try_a_late_read(chief):
    token = token_from("/join", "late")
    call(chief, "PUT", "/editors/late", expected=204)
    held = http.client.HTTPConnection(os.environ["URL"].removeprefix("http://"), timeout=60)
    held.request("GET", "/puzzles", headers={"Authorization": f"Bearer {token}", "Content-Length": "1"})
    call(chief, "DELETE", "/editors/late", expected=204)
    held.send(b"x")
    assert json.load(held.getresponse())["puzzles"] == []
    held.close()


def try_a_chief_with_no_password():
    settings = {**os.environ, "CHIEF_NAME": "dana"}
    settings.pop("CHIEF_PASSWORD", None)
    ended = subprocess.run([os.environ["PROGRAM"]], env=settings, capture_output=True, timeout=60)
    assert (ended.returncode, ended.stdout) == (2, b"") and b"CHIEF_PASSWORD" in ended.stderr, ended


def fill_memory(constructor):
    """Has strangers send junk until the constructor's small puzzle is refused. Returns their names."""
    junk, strangers = largest_puzzle(), []
    while call(constructor, "POST", "/puzzles", puzzle(["CAT"]))[0] != 507:
        assert len(strangers) < 50, "the memory never filled"
        strangers.append(f"stranger{len(strangers)}")
        token = token_from("/join", strangers[-1])
        for _ in range(100):
            if call(token, "POST", "/puzzles", junk)[0] == 507:
                break
    return strangers


def try_clearing_junk():
    ann, eve = token_from("/join", "ann"), token_from("/join", "eve")
    call(token_from("/login", "chief"), "PUT", "/editors/eve", expected=204)
    for name in fill_memory(ann):
        call(eve, "PUT", f"/shut-out/{name}", expected=204)
    call(ann, "POST", "/puzzles", puzzle(["CAT"]), 201)
    left = call(eve, "GET", "/puzzles?limit=200", expected=200)[1]["puzzles"]
    assert {each["byline"] for each in left} == {"ann"}


if __name__ == "__main__":
    server = start()
    try:
        chief = call(None, "POST", "/login", {"name": "chief", "password": PASSWORD}, 200)[1]["token"]
        try_largest_puzzles(chief)
        try_years_of_schedule(chief, days=5 * 365)
        losers = try_a_race(chief)
        try_revising_while_accepting(chief)
        try_swapping_at_once(chief)
        try_a_late_read(chief)

        server.kill()
        server.wait()
        try_a_chief_with_no_password()
        server = start()
        assert call(chief, "GET", "/long-answers")[1] == {"min_letters": 9}
        assert put_date(chief, losers[0], 50, 409)[1]["clashes"][0]["answer"] == "CRUCIVERBALIST"

        server.terminate()
        assert server.wait(20) == 0

        server = start(DATA="flooded", STET_MEMORY="512M")
        try_clearing_junk()
    finally:
        server.kill()
