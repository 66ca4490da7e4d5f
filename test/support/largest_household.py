"""Checks that the largest household can be read, counted, corrected and withdrawn."""
import sys

from served import new_survey

WIDE = "\U00020000"  # A letter of four bytes.


def grown_at(visit):
    return [(f"{visit * 60 + i:07}{WIDE * 73}", 1) for i in range(60)]


def check_household(curator):
    crop, village = curator.call("crops/add", name="Rice"), curator.call("villages/add", name="Hill")
    household = curator.record(WIDE * 80, village, crop, grown_at(0), WIDE * 500)
    for visit in range(1, 30):
        curator.revisit(household, visit, crop, grown_at(visit), WIDE * 500)
    assert len(curator.timed("households/visits_to", id=household)) == 30
    assert len(curator.timed("households/earlier_names")) == 30 * 60
    assert len(curator.timed("results/overview")["varieties"]) == 60
    assert len(curator.timed("changes/overview")["no_longer_grown"]) == 29 * 60
    for visit in [0, 28, 29]:
        [hill] = curator.timed("variety_details/by_name", crop_id=crop, name=grown_at(visit)[-1][0])["locations"]
        assert (hill["last_seen"], hill["grown"]["households"]) == (f"{1990 + visit}-01-01", int(visit == 29))

    first = curator.timed("households/one_visit", id=household, number=1)
    change = {"was": first, "now": first | {"household": "Rai"}}
    curator.timed("households/correct", id=household, number=1, change=change)
    [shown] = curator.timed("households/mine")
    assert (shown["answers"]["household"], shown["visits"]) == ("Rai", 30)
    curator.timed("households/remove_latest_visit", seen=shown)
    curator.timed("households/withdraw", seen=curator.call("households/one", id=household))
    assert curator.call("changes/overview") == {"households": 0, "revisited": 0, "slipping": [], "no_longer_grown": []}


with new_survey(sys.argv[1]) as signed_in:
    check_household(signed_in)
