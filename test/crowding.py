#!/usr/bin/env python3
"""Has members write all that the built server will take, and then opens their colleagues' screens.

The server gives up on a call that needs too much time or memory, and that fails this script.
"""
import datetime, sys, tempfile, time, urllib.error

sys.dont_write_bytecode = True
from built_server import PLANS, REGIONS, invite_owner, running_server, signed_in

LONGEST_TEXT = "😀" * 1000


def proposal(value):
    day = str(datetime.date.today() + datetime.timedelta(7))
    trial = {
        "setting": "home.banner",
        "value": value,
        "audience": {"plans": PLANS, "regions": REGIONS, "ages": {"youngest": 0, "oldest": None}},
        "period": {"first_day": day, "last_day": day},
    }
    return {"title": value, "hypothesis": LONGEST_TEXT, "trial": trial}


def bury_in_comments(analyst, folder):
    number = analyst.call("experiments/propose", proposal=proposal("the analyst's"))
    member = invite_owner(analyst, folder)
    try:
        for _ in range(40_000):
            member.call("history/comment", number=number, text=LONGEST_TEXT)
    except urllib.error.HTTPError as refusal:
        assert refusal.code == 403, refusal
    analyst.timed_call("history/of", number=number)


def crowd_one_setting(analyst, folder):
    for name in ["ana", "bruno", "carla", "davi", "elisa"]:
        member = invite_owner(analyst, folder, name)
        for i in range(1000):
            member.call("experiments/propose", proposal=proposal(f"{name} {i}"))

    def seconds(export, **arguments):
        began = time.monotonic()
        analyst.call(export, **arguments)
        return time.monotonic() - began

    # The board compares every pair, and no screen needs more than that. Going by its time allows
    # for a slow machine.
    allowed = 5 * seconds("board/overview", scope="current") + 1
    trial = proposal("another")["trial"]
    day = trial["period"]["first_day"]
    customer = {"plan": "free", "region": "sul", "account_age": 0}
    for export, arguments in [
        ("reviews/queue", {}),
        ("reviews/ready_count", {}),
        ("clashes/of", {"number": 1}),
        ("clashes/preview", {"number": None, "trial": trial}),
        ("calendar/sheet", {"month": day[:7], "with_proposals": True}),
        ("lookup/for_customer", {"customer": customer, "day": day}),
        ("experiments/groundwork", {"after": None}),
    ]:
        took = seconds(export, **arguments)
        assert took <= allowed, f"{export} took {took:.1f} s, and is allowed {allowed:.1f} s"
    assert analyst.call("reviews/ready_count") == 5000

    # They all clash, so the first blocks the rest.
    assert approve_all(analyst, 5000) == [1]


def approve_all(analyst, count):
    numbers = list(range(1, count + 1))
    tally = analyst.timed_call(
        "reviews/approve_all", listed=[{"number": number, "revision": 1} for number in numbers]
    )
    assert sorted(tally["approved"] + [it["number"] for it in tally["left_out"]]) == numbers
    assert analyst.call("reviews/ready_count") == 0
    return tally["approved"]


# This is the most work for each proposal, since it's compared with all those before it.
def agree_on_one_setting(analyst, folder):
    member = invite_owner(analyst, folder)
    for _ in range(1000):
        member.call("experiments/propose", proposal=proposal("the same"))
    assert len(approve_all(analyst, 1000)) == 1000


for scenario in [bury_in_comments, crowd_one_setting, agree_on_one_setting]:
    with tempfile.TemporaryDirectory() as scratch, running_server(scratch):
        scenario(signed_in("eva@example.com"), scratch)
