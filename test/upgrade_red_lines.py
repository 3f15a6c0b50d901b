#!/usr/bin/env python3
"""Starts the built server on data that was saved before there were red lines or conflicts.

The build at "Close the finished ticket" (afaa928) wrote the archive. Each of its three matters has
one round, on `insured_clauses` with `anns_insured_sheet` and `bos_insured_sheet` from src/cast.tests.
In "No deal" the minimums are 130 and 100, and in "Under way" Bo has saved his sheet but not sealed it.
"""
import pathlib
import sys
import tarfile

sys.dont_write_bytecode = True
from built_server import Person, serving

with tarfile.open(pathlib.Path(__file__).with_name("before_red_lines.tar.gz")) as archive:
    archive.extractall()

with serving():
    mia, ann, bo = (Person(name, has_account=True) for name in ("mia", "ann", "bo"))
    ids = {entry["title"]: entry["id"] for entry in mia.call("docket/list")}

    def result_of(title):
        matter = mia.call("overview/get", id=ids[title])
        [only] = matter["rounds"]
        assert only["conflicts"] == [] and matter["agenda"] == {"clauses": only["clauses"], "conflicts": []}
        return only["stage"], only.get("outcome")

    assert result_of("Settled") == ("agreed", {"proposal": [2, 0, 1]})
    assert result_of("No deal") == ("no_deal", "no_deal")
    assert result_of("Under way") == ("scoring", None)

    anns, bos = (lawyer.call("sheets/mine", id=ids["Under way"], number=1)["sheet"] for lawyer in (ann, bo))
    assert anns == {"points": [[40, 25, 0], [60, 0], [0, 30]], "minimum": 45, "red_lines": []}
    assert bos == {"points": [[0, 50, 80], [5, 30], [20, 0]], "minimum": 30, "red_lines": []}
    never_60_days = bos | {"red_lines": [{"clause": 0, "option": 2}]}
    bo.call("sheets/seal", id=ids["Under way"], number=1, change={"was": bos, "now": never_60_days})
    assert result_of("Under way") == ("proposed", {"proposal": [1, 0, 0]})

# A second start finds old rows and new ones side by side.
with serving():
    assert result_of("Under way") == ("proposed", {"proposal": [1, 0, 0]})
