#!/usr/bin/env python3
"""Starts the built server on data that was saved before matters had a time of last activity.

The code at 2852308 wrote the archive in a scene, so that it has these dates in 2026. "Supply deal"
was opened on 1 March, and settled by Bo's acceptance on 4 March at 16:00. "Office lease" was opened
on 2 March at 9:00, got its clauses at 11:00, and is still waiting for both lawyers.
"""
import datetime
import pathlib
import sys
import tarfile

sys.dont_write_bytecode = True
from built_server import Person, reset_password, serving

with tarfile.open(pathlib.Path(__file__).with_name("before_activity.tar.gz")) as archive:
    archive.extractall()


def listed(person):
    return [(entry["title"], entry["last_activity"][:16]) for entry in person.call("docket/list")]


def this_minute():
    return datetime.datetime.now(datetime.timezone.utc).isoformat()[:16]


settled = ("Supply deal", "2026-03-04T16:00")
with serving():
    # A scene's passwords only work in a scene.
    for name in ("mia", "ann"):
        reset_password(name)

    mia, ann = Person("mia", has_account=True), Person("ann", has_account=True)
    assert listed(mia) == [settled, ("Office lease", "2026-03-02T09:00")], listed(mia)
    assert listed(ann) == [settled]

    earliest = this_minute()
    ann.call("invitations/answer", seen=ann.call("invitations/list")[0], accepts=True)
    [(title, time), other] = after_work = listed(mia)
    assert title == "Office lease" and earliest <= time <= this_minute() and other == settled

# A second start finds one matter with a time of its own, and one without.
with serving():
    assert listed(mia) == listed(ann) == after_work
