"""Records 3,000 households with 400 local names, links 20 pairs, and checks every count."""
import collections
import random
import sys
import time

from served import new_survey


def record_households(curator, crop):
    villages = [curator.call("villages/add", name=f"Village {n}") for n in range(50)]
    draw, farms = random.Random(1), []
    for number in range(3000):
        farm = [(f"Name {draw.randrange(400)}", draw.randint(1, 2000)) for _ in range(5)]
        curator.record(f"Household {number}", draw.choice(villages), crop, farm)
        farms.append(farm)
    return farms


def check_survey(curator):
    crop = curator.call("crops/add", name="Rice")
    farms = record_households(curator, crop)
    same_as = {f"Name {n}": f"Name {399 - n % 3}" for n in range(20)}
    for name, main in same_as.items():
        preview = curator.call("links/preview", pair={"crop_id": crop, "name": name, "same_as": main})
        curator.call("links/link", seen=preview["proposal"], reason="")

    households, land = collections.Counter(), collections.Counter()
    for farm in farms:
        households.update({same_as.get(name, name) for name, _ in farm})
        for name, square_meters in farm:
            land[same_as.get(name, name)] += square_meters

    started = time.monotonic()
    varieties = curator.call("results/overview")["varieties"]
    print(f"counted {len(farms)} households in {time.monotonic() - started:.2f} s")
    # Land is sent as text, in billionths of a square meter.
    expected = {name: {"households": households[name], "land": str(land[name] * 10**9)} for name in land}
    assert {variety["name"]: variety["grown"] for variety in varieties} == expected


with new_survey(sys.argv[1]) as signed_in:
    check_survey(signed_in)
