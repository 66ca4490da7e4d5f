"""Checks that saved dates before 1900, and saved names with hidden characters, still count and can be mended.

The last build that accepted them wrote earlier_mistakes.tar.gz. The curator has Gurung in Hill, with
Kalo and a sample of it from the year 26. The other household, its village, its rice and a second
crop each have a hidden character.
"""
import os
import sys

from served import new_survey

SAVED = os.path.join(os.path.dirname(__file__), "earlier_mistakes.tar.gz")
HIDDEN_KALO = "Ka\0lo"


def counts(curator):
    return {it["name"]: it["grown"]["households"] for it in curator.call("results/overview")["varieties"]}


def last_seen(curator, rice):
    locations = curator.call("variety_details/by_name", crop_id=rice, name="Kalo")["locations"]
    return [it["last_seen"] for it in locations]


def correct(curator, shown, **changes):
    was = shown["answers"]
    curator.call("households/correct", id=shown["id"], number=1, change={"was": was, "now": was | changes})


def check_dates(curator, rice, gurung):
    assert last_seen(curator, rice) == ["0026-11-01"]
    [sample] = curator.call("samples/list")
    assert sample["date"] == "0026-11-02" and not sample["is_in_doubt"]
    curator.call("samples/remove", crop_id=rice, id=sample["id"])

    curator.revisit(gurung["id"], 30, rice, [("Kalo", 50)])
    assert last_seen(curator, rice) == ["2020-01-01"]
    curator.call("households/remove_latest_visit", seen=curator.call("households/one", id=gurung["id"]))
    correct(curator, gurung, date="2026-11-01")
    assert last_seen(curator, rice) == ["2026-11-01"]


def check_names(curator, rice, rai):
    preview = curator.call("links/preview", pair={"crop_id": rice, "name": HIDDEN_KALO, "same_as": "Kalo"})
    link = curator.call("links/link", seen=preview["proposal"], reason="")
    assert counts(curator) == {"Kalo": 2}
    curator.call("links/separate", crop_id=rice, id=link)

    low = rai["answers"]["village_id"]
    sample = {"name": HIDDEN_KALO, "village_id": low, "date": "2020-01-01", "label": ""}
    curator.call("samples/record", crop_id=rice, sample=sample)
    curator.revisit(rai["id"], 1, rice, [("Seto", 5)])
    curator.call("households/remove_latest_visit", seen=curator.call("households/one", id=rai["id"]))
    assert counts(curator) == {"Kalo": 1, HIDDEN_KALO: 1}

    correct(curator, rai, household="Rai", plots=[rai["answers"]["plots"][0] | {"name": "Kalo"}])
    assert counts(curator) == {"Kalo": 2}
    curator.call("villages/rename", id=low, name={"was": "Lo\aw", "now": "Low"})


with new_survey(sys.argv[1], SAVED) as signed_in:
    assert counts(signed_in) == {"Kalo": 1, HIDDEN_KALO: 1}
    beans, rices = signed_in.call("crops/list")
    rais, gurungs = signed_in.call("households/mine")
    assert (beans["name"], rais["answers"]["household"]) == ("Bea\ans", "Ra\ai")
    check_dates(signed_in, rices["id"], gurungs)
    check_names(signed_in, rices["id"], rais)
    signed_in.call("crops/remove", seen=beans)
