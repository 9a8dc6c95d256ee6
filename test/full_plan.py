#!/usr/bin/env python3
"""Fills the built server's plan for 89 days, races for the last room, shifts it, and restarts it."""
import contextlib, datetime, json, os, subprocess, time, urllib.error, urllib.request, uuid
from concurrent.futures import ThreadPoolExecutor

URL = os.environ["URL"].rstrip("/")
DAYS, ORBITS_A_DAY, ORBIT_MINUTES = 89, 15, 96
LEAD = {"email": "lead@example.com", "password": "a-long-password"}
START = datetime.datetime.now(datetime.timezone.utc) + datetime.timedelta(hours=1)
client = urllib.request.build_opener(
    urllib.request.ProxyHandler({}), urllib.request.HTTPCookieProcessor()
)


@contextlib.contextmanager
def server(**settings):
    process = subprocess.Popen(
        [os.environ["PROGRAM"]], env=os.environ | settings, stderr=subprocess.DEVNULL
    )
    try:
        wait_until_healthy()
        yield
    finally:
        process.kill()
        process.wait()


def wait_until_healthy():
    for _ in range(300):
        with contextlib.suppress(OSError):
            return client.open(URL + "/healthz").close()
        time.sleep(0.1)
    raise TimeoutError("the server didn't start")


def call(export, **arguments):
    headers = {"Content-Type": "application/json", "Idempotency-Key": str(uuid.uuid4())}
    request = urllib.request.Request(f"{URL}/_calls/{export}", json.dumps(arguments).encode(), headers)
    with client.open(request, timeout=60) as reply:
        return json.loads(reply.read() or "null")


def at(minutes):
    return (START + datetime.timedelta(minutes=minutes)).strftime("%Y-%m-%dT%H:%M")


def add_picture(minutes, size):
    """Returns whether there was room."""
    entry = dict(title="Fields", desk="farming", taken=at(minutes), size=size, promised=at(minutes + 300))
    try:
        call("pictures/add", accepted=[], shown="stranded", entry=entry)
        return True
    except urllib.error.HTTPError as refusal:
        reason = refusal.read().decode()
        assert "overfill" in reason, reason
        return False


def timed(export, **arguments):
    began = time.monotonic()
    result = call(export, **arguments)
    print(f"{export}: {1000 * (time.monotonic() - began):.0f} ms")
    return result


def paste(minutes_into_orbit):
    pasted = "\n".join(f"Svalbard, {at(n + minutes_into_orbit)}, 10, 7.5" for n in orbits)
    assert timed("ground/forecast", proposal={"paste": pasted})["impact"]["broken"] == []
    return timed("pass_lists/save", accepted=[], pasted=pasted)


orbits = [n * ORBIT_MINUTES for n in range(DAYS * ORBITS_A_DAY)]

# It has to start with no settings and no data.
with server():
    pass

with server(ADMIN_EMAIL=LEAD["email"], ADMIN_PASSWORD=LEAD["password"]):
    call("account/sign_in", **LEAD)
    assert paste(50) == "1,335 added, 0 updated, 0 unchanged"
    assert all(add_picture(n, 60) for n in orbits)

    # Nothing is sent after the last contact, so just three of these fit in 300 GB.
    with ThreadPoolExecutor(8) as planners:
        assert sum(planners.map(lambda _: add_picture(orbits[-1] + 90, 100), range(8))) == 3

    assert paste(51) == "0 added, 1,335 updated, 0 unchanged"

with server():
    assert paste(51) == "0 added, 0 updated, 1,335 unchanged"
    contacts = timed("contacts/coming")["contacts"]
    assert [contact["sends"] for contact in contacts] == [60] * len(orbits)
    assert timed("contacts/recent") == []
    assert len(timed("deliveries/at_risk")) == 3
    assert timed("days/one", chosen=at(3000)[:10])["taken"] == 60 * ORBITS_A_DAY
    sketch = dict(desk="flood", taken=at(10), size=15)
    assert timed("pictures/forecast", saved_id=None, sketch=sketch)["station"] == "Svalbard"
