#!/usr/bin/env python3
"""Runs the built server with far more proposals than a company would have open at once.

It checks the server's clashes, examples and approvals against a count made here, and then checks
that they outlast a restart. It prints how long the slowest screens take.
"""
import datetime, itertools, random, sys, tempfile, urllib.error

sys.dont_write_bytecode = True
from built_server import PLANS, REGIONS, invite_owner, running_server, signed_in

PROPOSALS, SETTINGS = 1000, 20


def random_buckets(draw):
    ends = sorted(draw.sample(range(100), 4))
    ranges = [{"first": ends[0], "last": ends[1]}, {"first": ends[2], "last": ends[3]}]
    draw.shuffle(ranges)
    return draw.choice([
        {"trial": {"first": 0, "last": 99}},
        {"trial": ranges[0]},
        {"trial": ranges[0], "control": ranges[1]},
    ])


def random_trial(draw):
    first = datetime.date.today() + datetime.timedelta(draw.randint(3, 365))
    last = first + datetime.timedelta(draw.randint(0, 40))
    youngest = draw.choice([0, 7, 30, 90, 365])
    oldest = draw.choice([None, youngest, youngest + 23, youngest + 60])
    return {
        "setting": f"setting.{draw.randrange(SETTINGS)}",
        "value": draw.choice("abc"),
        "audience": {
            "plans": draw.sample(PLANS, draw.randint(1, 4)),
            "regions": draw.sample(REGIONS, draw.randint(1, 5)),
            "ages": {"youngest": youngest, "oldest": oldest},
        },
        "period": {"first_day": str(first), "last_day": str(last)},
        "buckets": random_buckets(draw),
    }


def reaches(trial, plan, region, account_age, day):
    audience, period = trial["audience"], trial["period"]
    youngest, oldest = audience["ages"]["youngest"], audience["ages"]["oldest"]
    return (
        plan in audience["plans"]
        and region in audience["regions"]
        and youngest <= account_age
        and (oldest is None or account_age <= oldest)
        and period["first_day"] <= day <= period["last_day"]
    )


def promises(trial, bucket):
    """Gives the value that this bucket is promised, if any. None is the usual value."""
    return {
        trial["value"] if group == "trial" else None
        for group, ends in trial["buckets"].items()
        if ends["first"] <= bucket <= ends["last"]
    }


def caught_buckets(a, b):
    return [bucket for bucket in range(100) if len(promises(a, bucket) | promises(b, bucket)) == 2]


def clash(a, b):
    if a["setting"] != b["setting"]:
        return False
    ages = [trial["audience"]["ages"]["youngest"] for trial in (a, b)]
    days = [trial["period"]["first_day"] for trial in (a, b)]
    visits = itertools.product(PLANS, REGIONS, ages, days)
    is_shared = any(reaches(a, *visit) and reaches(b, *visit) for visit in visits)
    return is_shared and caught_buckets(a, b) != []


def check_examples(analyst, trials):
    queue = analyst.timed_call("reviews/queue")
    assert len(queue["ready"]) == len(trials)
    for case in queue["ready"]:
        for conflict in case["conflicts"]:
            found = conflict["clash"]
            sides = [trials[side["number"] - 1] for side in (case["experiment"], conflict["rival"])]
            stretches = found["overlap"]["buckets"]
            named = [bucket for it in stretches for bucket in range(it["first"], it["last"] + 1)]
            assert named == caught_buckets(*sides), conflict
            bucket = found["customer"].pop("bucket")
            assert bucket == named[0], conflict
            for trial in sides:
                day = found["overlap"]["period"]["first_day"]
                assert reaches(trial, day=day, **found["customer"]), conflict


def approve_all_that_fit(analyst, trials):
    approved = []
    for number, trial in enumerate(trials, 1):
        is_blocked = any(clash(trial, other) for other in approved)
        try:
            analyst.call("reviews/approve", seen={"number": number, "revision": 1})
            assert not is_blocked, f"{number} was approved over a rival"
            approved.append(trial)
        except urllib.error.HTTPError as refusal:
            assert is_blocked and b"It clashes with" in refusal.read(), f"{number} was refused"
    return len(approved)


def main(folder):
    draw = random.Random(1)
    trials = [random_trial(draw) for _ in range(PROPOSALS)]
    with running_server(folder):
        analyst = signed_in("eva@example.com")
        owner = invite_owner(analyst, folder)
        for trial in trials:
            proposal = {"title": "ã" * 80, "hypothesis": "ç" * 1000, "trial": trial}
            owner.call("experiments/propose", proposal=proposal)
        check_examples(analyst, trials)
        approved = approve_all_that_fit(analyst, trials)

    with running_server(folder):
        owner = signed_in("ana@example.com")
        owner.timed_call("clashes/preview", number=None, trial=trials[0])
        assert owner.timed_call("board/overview", scope="current")["totals"] == {
            "running": 0,
            "scheduled": approved,
            "in_review": PROPOSALS - approved,
            "clashes": sum(clash(a, b) for a, b in itertools.combinations(trials, 2)),
        }
        print(f"{approved} of {PROPOSALS} were approved")


if __name__ == "__main__":
    with tempfile.TemporaryDirectory() as scratch:
        main(scratch)
