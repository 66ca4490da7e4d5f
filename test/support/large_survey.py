"""Records 3,000 households with 400 local names, revisits most, links 20 pairs, and checks every count."""
import collections
import random
import sys

from served import new_survey


def record_households(curator, crop):
    """Returns each one's village, and what each grew at each visit. The last 30 names are only in second visits of three."""
    villages = [curator.call("villages/add", name=f"Village {n}") for n in range(50)]
    draw, homes, histories = random.Random(1), [], []
    for number in range(3000):
        visits = [
            [(f"Name {draw.randrange(names)}", draw.randint(1, 2000)) for _ in range(5)]
            for names in [[400], [400, 400], [400, 430, 400]][number % 3]
        ]
        homes.append(draw.choice(villages))
        household = curator.record(f"Household {number}", homes[-1], crop, visits[0])
        for years_later, farm in enumerate(visits[1:], 1):
            curator.revisit(household, years_later, crop, farm)
        histories.append(visits)
    return homes, histories


def check_changes(curator, histories, same_as):
    then, now = collections.Counter(), collections.Counter()
    for visits in histories:
        if len(visits) > 1:
            then.update({same_as.get(name, name) for name, _ in visits[0]})
            now.update({same_as.get(name, name) for name, _ in visits[-1]})

    changes = curator.timed("changes/overview")
    assert changes["revisited"] == 2000
    slipping = {name: {"then": then[name], "now": now[name]} for name in then if 3 * now[name] <= 2 * then[name]}
    assert slipping and {it["name"]: it["trend"] for it in changes["slipping"]} == slipping
    assert [it["name"] for it in changes["no_longer_grown"]] == [f"Name {n}" for n in range(400, 430)]
    assert {it["last_seen"] for it in changes["no_longer_grown"]} == {"1991-01-01"}


def check_locations(curator, crop, homes, histories, same_as, variety):
    last_seen, growers = {}, collections.Counter()
    for village, visits in zip(homes, histories):
        has_it = [any(same_as.get(name, name) == variety for name, _ in farm) for farm in visits]
        growers[village] += has_it[-1]
        for years_later in range(len(visits)):
            if has_it[years_later]:
                last_seen[village] = max(last_seen.get(village, ""), f"{1990 + years_later}-01-01")

    locations = curator.timed("variety_details/by_name", crop_id=crop, name=variety)["locations"]
    shown = [(it["id"], it["grown"]["households"], it["last_seen"]) for it in locations]
    assert sorted(shown) == sorted((village, growers[village], date) for village, date in last_seen.items())


def check_survey(curator):
    crop = curator.call("crops/add", name="Rice")
    homes, histories = record_households(curator, crop)
    same_as = {f"Name {n}": f"Name {399 - n % 3}" for n in range(20)}
    for name, main in same_as.items():
        preview = curator.call("links/preview", pair={"crop_id": crop, "name": name, "same_as": main})
        curator.call("links/link", seen=preview["proposal"], reason="")

    households, land = collections.Counter(), collections.Counter()
    for *_, farm in histories:
        households.update({same_as.get(name, name) for name, _ in farm})
        for name, square_meters in farm:
            land[same_as.get(name, name)] += square_meters

    varieties = curator.timed("results/overview")["varieties"]
    # Land is sent as text, in billionths of a square meter.
    expected = {name: {"households": households[name], "land": str(land[name] * 10**9)} for name in land}
    assert {variety["name"]: variety["grown"] for variety in varieties} == expected
    check_changes(curator, histories, same_as)
    for variety in ["Name 399", "Name 100", "Name 400"]:
        check_locations(curator, crop, homes, histories, same_as, variety)


with new_survey(sys.argv[1]) as signed_in:
    check_survey(signed_in)
