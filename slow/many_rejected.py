#!/usr/bin/env python3
"""Shuts out a constructor who has 32,000 rejected puzzles, which takes more than a request's usual
CPU time. Run it after `stet build`."""
import http.client
import json
import os
import pathlib
import sys
import tempfile
from concurrent.futures import ThreadPoolExecutor

TOP = pathlib.Path(__file__).resolve().parent.parent
PORT = os.environ.setdefault("PORT", "8091")
os.environ.update(PROGRAM=str(TOP / "tmp/main"), URL=f"http://127.0.0.1:{PORT}")
sys.path.insert(0, str(TOP / "test"))
from run import call, puzzle, start, token_from


def send_and_reject(constructor, editor, count):
    # It's several times as fast to keep one connection open.
    connection = http.client.HTTPConnection("127.0.0.1", int(PORT), timeout=60)

    def post(token, path, body, expected):
        headers = {"Content-Type": "application/json", "Authorization": f"Bearer {token}"}
        connection.request("POST", path, json.dumps(body), headers)
        reply = connection.getresponse()
        assert reply.status == expected, (path, reply.status)
        return reply.read()

    ring = puzzle(["CAT", "O#O", "WAY"])
    for _ in range(count):
        puzzle_id = json.loads(post(constructor, "/puzzles", ring, 201))["id"]
        post(editor, f"/puzzles/{puzzle_id}/reject", {"note": "No"}, 204)


with tempfile.TemporaryDirectory() as folder:
    os.chdir(folder)
    server = start(DATA="data")
    try:
        ann, chief = token_from("/join", "ann"), token_from("/login", "chief")
        with ThreadPoolExecutor(16) as pool:
            list(pool.map(lambda _: send_and_reject(ann, chief, 2_000), range(16)))
        call(chief, "PUT", "/shut-out/ann", expected=204)
        assert call(chief, "GET", "/puzzles")[1]["puzzles"] == []
    finally:
        server.kill()
        server.wait()
