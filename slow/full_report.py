#!/usr/bin/env python3
"""Goes on from test/full_plan.py: reports a contact as failed, corrects that, and restarts.

It waits two or three minutes for the contact to end. Run it from an empty folder, with PROGRAM,
PORT and URL set as for the scripts in test/.
"""
import datetime, pathlib, sys, time

sys.path.insert(0, str(pathlib.Path(__file__).resolve().parent.parent / "test"))
from full_plan import START, add_picture, at, call, orbits, server, timed


def report(contact_id, received):
    """Returns the forecast, all of which it has accepted."""
    forecast = timed("ground/forecast", proposal={"report": [contact_id, received]})
    was = call("ground/reportable", id=contact_id)["entry"]
    typed = dict(was=was, now=was | dict(received=received))
    timed("ground/report", id=contact_id, accepted=forecast["impact"]["broken"], typed=typed)
    return forecast


def sends():
    return [contact["sends"] for contact in timed("contacts/coming")["contacts"]]


with server():
    soon = (datetime.datetime.now(datetime.timezone.utc) - START).total_seconds() / 60 + 1.1
    call("contacts/add", entry=dict(station="Troll", starts=at(soon), minutes=1, rate=300))
    assert add_picture(soon, 300) and add_picture(soon + 1, 10)
    while not (recent := call("contacts/recent")):
        time.sleep(1)

    # The recorder stays full, so the next picture isn't recorded, and the first orbit's is bumped.
    fates = [delay["becomes"] for delay in report(recent[0]["id"], 0)["impact"]["broken"]]
    assert fates.count("not_recorded") == 1 and fates.count("bumped") == 1

with server():
    assert timed("contacts/recent")[0]["received"] == 0 and sends()[0] == 75
    assert len(report(recent[0]["id"], 300)["put_back"]) == 1
    assert sends() == [10] + [60] * (len(orbits) - 1)
