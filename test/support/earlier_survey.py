"""Checks that a survey from before return visits opens with the results that it had.

The last build without them wrote earlier_survey.tar.gz. Ann has Gurung in Hill, and Bo has Rai and
Magar in Low. Magar's Kaalo is linked to Kalo, and a withdrawal has left a sample of Seto in doubt.
"""
import os
import sys

from served import Client, new_survey

SAVED = os.path.join(os.path.dirname(__file__), "earlier_survey.tar.gz")


def check_same_results(curator):
    overview = curator.call("results/overview")
    [kalo] = overview["varieties"]
    assert overview["households"] == 3
    assert (kalo["name"], kalo["other_names"], kalo["cell"]) == ("Kalo", ["Kaalo"], "few_small")
    assert kalo["grown"] == {"households": 3, "land": str(340 * 10**9)} and not kalo["is_collected"]
    assert [(it["name"], it["grown"]["households"]) for it in kalo["villages"]] == [("Low", 2), ("Hill", 1)]
    [sample] = curator.call("samples/list")
    assert (sample["name"], sample["label"], sample["is_in_doubt"]) == ("Seto", "A1", True)
    return kalo


def check_survey(curator):
    kalo = check_same_results(curator)
    ann = Client(curator.port, curator.log_path, "ann@example.com")
    [gurung] = ann.call("households/mine")
    plot = {
        "id": 0, "crop_id": kalo["crop"]["id"], "name": "Kalo", "description": "Black husk",
        "area": {"amount": 200, "unit": "square_meters"},
    }
    assert gurung["answers"] == {
        "has_agreed": True, "offers_seed": True, "household": "Gurung", "date": "2025-11-01",
        "village_id": kalo["villages"][1]["id"], "plots": [plot], "notes": "By the well",
    }

    bo = Client(curator.port, curator.log_path, "bo@example.com")
    assert [it["visits"] for it in [gurung] + bo.call("households/mine")] == [1, 1, 1]
    unchanged = {"households": 3, "revisited": 0, "slipping": [], "no_longer_grown": []}
    assert curator.call("changes/overview") == unchanged

    visit = {"has_agreed": True, "offers_seed": False, "date": "2026-11-01", "plots": []}
    ann.call("households/revisit", id=gurung["id"], visit=visit)
    changes = curator.call("changes/overview")
    assert changes["revisited"] == 1
    assert [(it["name"], it["trend"]) for it in changes["slipping"]] == [("Kalo", {"then": 1, "now": 0})]


with new_survey(sys.argv[1], SAVED) as signed_in:
    check_survey(signed_in)
