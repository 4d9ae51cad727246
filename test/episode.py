#!/usr/bin/env python3
"""Runs a whole episode through the built program, $PROGRAM, with everybody confirming at once."""
import json
import os
import subprocess
import threading
import time

SCENES, ACTORS = 150, 40
CREW = [["cast", "speeches", "props"]] * 10 + [["cast"]] * 40 + [["props"]] * 30


def draft(scene, number):
    # Each draft replaces one of the scene's four actors, and rewrites one speech.
    cast = [f"ROLE {(scene + number + i) % ACTORS}" for i in range(4)]
    speeches = [{"speaker": cast[i % 4], "text": f"Söz {i} " * 12} for i in range(20)]
    speeches[number]["text"] = "Yeniden yazıldı."
    return {"type": "draft", "scene": str(scene), "draft": number, "heading": "INT. YALI",
            "cast": cast, "speeches": speeches, "props": [f"letter {number}"]}


worker = subprocess.Popen(
    [os.environ["PROGRAM"], "--folder", "ep", "--formatter", "cat", "--gather", "0s"],
    stdin=subprocess.PIPE, stdout=subprocess.PIPE, encoding="utf-8")
watchdog = threading.Timer(300, worker.kill)
watchdog.daemon = True
watchdog.start()
lines_fed = 0


def feed(events):
    global lines_fed
    lines_fed += len(events)
    worker.stdin.write("".join(json.dumps(event) + "\n" for event in events))
    worker.stdin.flush()


def confirm_all(events):
    """Feeds the events, confirms each packet as it comes, and returns the last one of each person."""
    began, packets, lines_saved = time.time(), {}, 0
    feed(events)
    while lines_saved < lines_fed or not open("ep/outdated.txt").read().startswith("Everybody"):
        notice = json.loads(worker.stdout.readline())
        if notice["type"] == "saved":
            lines_saved = notice["lines"]
        else:
            packets[notice["person"]] = open("ep/" + notice["file"], encoding="utf-8").read()
            feed([{"type": "confirm", "person": notice["person"], "packet": notice["packet"]}])
    print(f"{len(events)} lines made packets for {len(packets)} people in {time.time() - began:.1f} s")
    return packets


people = [{"type": "person", "name": f"actor {i}", "plays": [f"Role {i}"]} for i in range(ACTORS)]
people += [{"type": "person", "name": f"crew {i}", "follows": parts} for i, parts in enumerate(CREW)]
packets = confirm_all([draft(scene, 1) for scene in range(SCENES)] + people)
assert len(packets) == len(people)

packets = confirm_all([draft(0, 2)])
assert sorted(name for name in packets if "actor" in name) == [f"actor {i}" for i in range(1, 6)]
assert "CUT: " in packets["actor 1"] and "All new" in packets["actor 5"]
assert "Marked against draft 1" in packets["actor 2"]

packets = confirm_all([draft(scene, number) for number in range(3, 9) for scene in range(SCENES)])
assert len(packets) == len(people)

worker.stdin.close()
assert worker.wait() == 0
