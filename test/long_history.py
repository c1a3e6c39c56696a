#!/usr/bin/env python3
"""Checks that the built server answers small questions at once, among many large entries."""
import datetime
import time

from harness import ACME, OPERATOR, call, issue, start_server

AT_ONCE = 0.2  # seconds, where reading the large entries takes over 1


def at_once(token, path):
    """Goes by the quickest of three tries, since other scripts share the machine."""
    times = []
    for _ in range(3):
        start = time.monotonic()
        answer = call(token, "GET", ACME + path)
        times.append(time.monotonic() - start)
    assert min(times) < AT_ONCE, (path, times)
    return answer


def post(app, actor, record_type, before, after):
    record = {"type": record_type, "id": "main"}
    report = {"actor": actor, "action": "update", "record": record}
    call(app, "POST", ACME + "/entries", report | {"before": before, "after": after}, 201)


def post_history(app):
    post(app, "ann", "settings", None, {"cards": [{"number": 1}], "hours": [[9, 17], [9, 12]]})
    time.sleep(3)
    catalogs = [{f"f{i}": value for i in range(5_000)} for value in "ab"]
    for i in range(2_000):
        post(app, "sync", "catalog", catalogs[i % 2], catalogs[1 - i % 2])


def time_of(auditor, entry):
    return call(auditor, "GET", f"{ACME}/entries/{entry}")["at"]


def seconds_after(at, count):
    second = datetime.datetime.strptime(at[:19], "%Y-%m-%dT%H:%M:%S")
    return (second + datetime.timedelta(seconds=count)).isoformat() + "Z"


def search_short_periods(auditor):
    start, end, next_end = (seconds_after(time_of(auditor, 1), count) for count in range(3))
    for order in ["newest", "oldest"]:
        page = at_once(auditor, f"/entries?from={start}&until={end}&order={order}")
        assert [entry["id"] for entry in page["entries"]] == [1] and page["next"] is None
    assert at_once(auditor, f"/count?from={start}&until={end}") == {"count": 1}
    activity = at_once(auditor, f"/activity?from={start}&until={end}")
    assert activity == {"actors": [{"actor": "ann", "entries": 1}], "gaps": 0}
    assert at_once(auditor, f"/count?from={end}&until={next_end}") == {"count": 0}
    assert at_once(auditor, f"/count?until={end}&actor=sync") == {"count": 0}

    # That's entries 1,000 to 1,002, unless some were recorded in the same millisecond.
    times = [time_of(auditor, entry) for entry in range(995, 1_008)]
    start, end = times[5], times[8]
    count = sum(start <= at < end for at in times)
    assert at_once(auditor, f"/count?from={start}&until={end}") == {"count": count}


def show_record(admin):
    for mark, shown in [("/cards/*/number", 10), ("/*/password", 11), ("/hours/0", 8)]:
        call(OPERATOR, "PUT", "/record-types/settings/sensitive-fields", {"fields": [mark]})
        assert len(at_once(admin, "/record?record_type=settings&record_id=main")["fields"]) == shown


server = start_server()
try:
    post_history(issue("application"))
    search_short_periods(issue("auditor"))
    show_record(issue("administrator"))
finally:
    server.kill()
