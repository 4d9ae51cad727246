#!/usr/bin/env python3
"""Runs a whole episode through the built program, $PROGRAM, with everybody confirming at once."""
import json
import os
import re
import subprocess
import threading
import time

SCENES, ACTORS = 150, 40
CREW = [["cast", "speeches", "props"]] * 10 + [["cast"]] * 40 + [["props"]] * 30


def draft(scene, number):
    # Each draft replaces one of the scene's four actors, and rewrites one speech.
    cast = [f"ROLE {(scene + number + i) % ACTORS}" for i in range(4)]
    speeches = [{"speaker": cast[i % 4], "text": f"Söz {i} " * 12} for i in range(20)]
    speeches[number]["text"] = "Yeniden yazıldı."
    return {"type": "draft", "scene": str(scene), "draft": number, "heading": "INT. YALI",
            "cast": cast, "speeches": speeches, "props": [f"letter {number}"]}


command = [os.environ["PROGRAM"], "--folder", "ep", "--formatter", "cat", "--gather", "0s"]
worker = subprocess.Popen(command, stdin=subprocess.PIPE, stdout=subprocess.PIPE, encoding="utf-8")
watchdog = threading.Timer(300, worker.kill)
watchdog.daemon = True
watchdog.start()
lines_fed = 0
unsaved = []  # The events that the worker has yet to say that it has dealt with.
duties, latest, confirmed, sent = {}, {}, {}, {}  # By person, by scene, by both, and by packet.
lost = set()  # The people and scenes whose pages are lost. Nobody here confirms after that.


def take_in(event):
    if event["type"] == "person":
        duties[event["name"]] = event
    elif event["type"] == "draft":
        latest[event["scene"]] = event
    elif event["type"] == "confirm":
        confirmed.update(sent[event["packet"]])
    elif event["type"] == "lost":
        lost.update(slot for pages in sent.values() for slot in pages
                    if slot[0] == event["person"] and page(*slot))


def page(person, scene):
    """The lines that the person should have of the scene's latest draft."""
    whole, follows = latest[scene], duties[person].get("follows", [])
    roles = [role for role in duties[person].get("plays", []) if role.upper() in whole["cast"]]
    if not roles and not follows:
        return []
    lines = [whole["heading"], "not scheduled"] + roles
    if roles or "cast" in follows:
        lines += sorted(whole["cast"])
    if "props" in follows:
        lines += whole["props"]
    if roles or "speeches" in follows:
        lines += [f"{speech['speaker']}: {speech['text'].strip()}" for speech in whole["speeches"]]
    return lines


def check_packet(notice, text):
    """The file has each scene that the line lists, whole, and marked against what was confirmed."""
    sheets = text.split("\nSCENE ")[1:]
    assert len(sheets) == len(notice["scenes"]), notice
    for scene, sheet in zip(notice["scenes"], sheets):
        slot, lines = (notice["person"], scene), sheet.splitlines()
        right = sent.setdefault(notice["packet"], {})[slot] = page(*slot)
        assert lines[0] == f"{scene}, draft {latest[scene]['draft']}", slot
        assert lines[1].startswith("CUT: ") == (not right), slot
        assert [line[4:] for line in lines if line[:4] in ("    ", "+   ")] == right, slot
        if right:
            before = [line[4:] for line in lines if line[:4] in ("    ", "-   ")]
            assert before == (confirmed.get(slot) or (right if slot in lost else [])), slot
        assert lines[1].startswith("Fresh copy: ") == (slot in lost), slot


def outdated():
    return sorted((person, scene) for person in duties for scene in latest
                  if confirmed.get((person, scene), []) != page(person, scene) or (person, scene) in lost)


def listed():
    lines = open("ep/outdated.txt", encoding="utf-8").read().splitlines()[1:]
    rows = [line for line in lines if line and ": shot from draft " not in line]
    return sorted((cells[2], cells[1]) for cells in (re.split("  +", row) for row in rows))


def feed(events):
    global lines_fed
    lines_fed += len(events)
    unsaved.extend(events)
    worker.stdin.write("".join(json.dumps(event) + "\n" for event in events))
    worker.stdin.flush()


def confirm_all(events):
    """Feeds the events, confirms each packet as it comes, and returns the last one of each person."""
    began, packets = time.time(), {}
    feed(events)
    while unsaved or not open("ep/outdated.txt").read().startswith("Everybody"):
        notice = json.loads(worker.stdout.readline())
        if notice["type"] == "saved":
            while len(unsaved) > lines_fed - notice["lines"]:
                take_in(unsaved.pop(0))
        else:
            packets[notice["person"]] = open("ep/" + notice["file"], encoding="utf-8").read()
            check_packet(notice, packets[notice["person"]])
            feed([{"type": "confirm", "person": notice["person"], "packet": notice["packet"]}])
    print(f"{len(events)} lines made packets for {len(packets)} people in {time.time() - began:.1f} s")
    assert outdated() == []
    return packets


people = [{"type": "person", "name": f"actor {i}", "plays": [f"Role {i}"]} for i in range(ACTORS)]
people += [{"type": "person", "name": f"crew {i}", "follows": parts} for i, parts in enumerate(CREW)]
packets = confirm_all([draft(scene, 1) for scene in range(SCENES)] + people)
assert len(packets) == len(people)

packets = confirm_all([draft(0, 2)])
assert sorted(name for name in packets if "actor" in name) == [f"actor {i}" for i in range(1, 6)]
assert "CUT: " in packets["actor 1"] and "All new" in packets["actor 5"]
assert "Marked against draft 1" in packets["actor 2"]

packets = confirm_all([draft(scene, number) for number in range(3, 9) for scene in range(SCENES)])
assert len(packets) == len(people)

worker.stdin.close()
assert worker.wait() == 0


def run_again(events):
    """Gives the events to a new run, and returns the people and scenes that it sent packets of."""
    began, told = time.time(), []
    with open("news", "w+") as news:
        for event in events:
            take_in(event)
            news.write(json.dumps(event) + "\n")
        news.seek(0)
        run = subprocess.run(command + ["--helpers", "20"], stdin=news, stdout=subprocess.PIPE,
                             check=True, timeout=300)
    print(f"a new run took {len(events)} lines in {time.time() - began:.1f} s")
    for notice in map(json.loads, run.stdout.splitlines()):
        if notice["type"] == "packet":
            check_packet(notice, open("ep/" + notice["file"], encoding="utf-8").read())
            told += sent[notice["packet"]]
    return sorted(told)


# A second run gets a rewrite of every scene. Nobody confirms, so the list has to have them all.
told = run_again([draft(scene, 9) for scene in range(SCENES)])
assert len(told) > 5000 and told == outdated() == listed()

# Every scene is shot, and then rewritten. Only the actors whom drafts 9 and 10 cut are listed.
told = run_again([{"type": "shot", "scene": scene, "draft": 9} for scene in latest]
                 + [draft(scene, 10) for scene in range(SCENES)])
cut = [sorted((f"actor {(scene + n) % ACTORS}", str(scene)) for scene in range(SCENES)) for n in (8, 9)]
assert told == cut[1] and listed() == sorted(cut[0] + cut[1])
assert open("ep/outdated.txt").read().split("\n\n")[1].splitlines() == [
    f"Scene {scene}: shot from draft 9, but the latest is draft 10" for scene in sorted(latest)]

# After a reshoot of them all, everybody else is sent draft 10.
told = run_again([{"type": "reshoot", "scene": scene, "at": None} for scene in latest])
assert told == sorted(set(outdated()) - set(cut[0] + cut[1]))
assert listed() == outdated()

# Everybody loses everything. They're all sent their scenes again, and the cuts stay listed.
told = run_again([{"type": "lost", "person": person} for person in duties])
assert told == sorted((person, scene) for person in duties for scene in latest if page(person, scene))
assert listed() == outdated() == sorted(told + cut[0] + cut[1])
assert open("ep/outdated.txt").read().count("  fresh copy  ") == len(told)
