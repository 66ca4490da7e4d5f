"""Checks that whatever officers write, a curator's replies grow no faster than the names do."""
import json
import random
import string
import sys

from served import new_survey

INTERVIEWS, PLOTS = 200, 60
MOST_BYTES_PER_NAME = 1000
draw = random.Random(1)

# Each of these makes the nth name of a survey.
KINDS = {
    "numbered": lambda n: f"Local {n}",
    "one letter apart": lambda n: f"Kalo{chr(0x4E00 + n)}",
    "only punctuation apart": lambda n: "Kalo" + "".join(draw.choices("-'", k=30)),
    "of two letters": lambda n: "".join(draw.choices("ab", k=14)),
    "long and unlike": lambda n: "".join(draw.choices(string.ascii_lowercase, k=80)),
    "long and alike": lambda n: "a" * 79 + chr(0x4E00 + n),
}


def problems_with(curator, name_at):
    crop, village = curator.call("crops/add", name="Rice"), curator.call("villages/add", name="Jungu")
    names = [name_at(n) for n in range(INTERVIEWS * PLOTS)]
    households = []
    for number in range(INTERVIEWS):
        grown = [(name, 10) for name in names[number::INTERVIEWS]]
        households.append(curator.record(f"Household {number}", village, crop, grown))

    for name in names[-20:]:
        sample = {"name": name, "village_id": village, "date": "2020-01-01", "label": ""}
        curator.call("samples/record", crop_id=crop, sample=sample)

    yield from problems_asking(curator, crop, village, names)
    for household in households:
        curator.revisit(household, 1, crop, [])
    yield from (f"once they're no longer grown, {it}" for it in problems_asking(curator, crop, village, names))


def problems_asking(curator, crop, village, names):
    queries = {
        "changes/overview": {},
        "results/overview": {},
        "results/of_crop": {"crop_id": crop},
        "suggestions/crops_to_review": {},
        "local_names/book": {"crop_id": crop},
        "variety_details/by_name": {"crop_id": crop, "name": names[0]},
        "samples/list": {},
        "samples/names_in_village": {"crop_id": crop, "village_id": village},
        "links/preview": {"pair": {"crop_id": crop, "name": names[0], "same_as": names[1]}},
    }
    for export, arguments in queries.items():
        try:
            size = len(json.dumps(curator.call(export, **arguments)))
        except AssertionError as refusal:
            yield f"was refused: {refusal}"
            continue
        if size > MOST_BYTES_PER_NAME * len(names):
            yield f"{export} sent {size // len(names)} bytes for each name"


problems = []
for kind, make_name in KINDS.items():
    with new_survey(sys.argv[1]) as signed_in:
        problems += [f"{kind}: {problem}" for problem in problems_with(signed_in, make_name)]
sys.exit("\n".join(problems) or 0)
