"""Checks that a curator can remove an officer's interviews once they've stopped the results."""
import sys

from served import new_survey

# At 1,000, these hold more than half of what one request may.
INTERVIEWS = int(sys.argv[2]) if len(sys.argv) > 2 else 1000
WIDE = "\U00020000"  # A letter of four bytes.


def results_load(curator):
    try:
        curator.call("results/overview")
    except AssertionError as refusal:
        assert refusal.args[0][1] == 507, refusal
        return False
    return True


def check_removal(curator):
    crop, village = curator.call("crops/add", name="Rice"), curator.call("villages/add", name="Hill")
    curator.record("Rai", village, crop, [("Kalo", 100)])
    officer = curator.invite_officer("ann@example.com")
    for number in range(INTERVIEWS):
        grown = [(f"{number * 60 + i:07}{WIDE * 73}", 1) for i in range(60)]
        officer.record(f"Household {number}", village, crop, grown, description=WIDE * 500)
    assert not results_load(curator), "it now takes more interviews to stop the results"

    ann = next(it["id"] for it in curator.call("people/list") if it["email"] == "ann@example.com")
    curator.call("people/set_disabled", id=ann, is_disabled=True)
    curator.timed("leavers/withdraw_household", officer_id=ann, village_id=village, household="household 7")
    shown = curator.timed("leavers/find", id=ann)
    assert shown["households"] == INTERVIEWS - 1
    curator.timed("leavers/remove_all", seen=shown)

    overview = curator.call("results/overview")
    assert overview["households"] == 1 and [it["name"] for it in overview["varieties"]] == ["Kalo"]


with new_survey(sys.argv[1]) as signed_in:
    check_removal(signed_in)
