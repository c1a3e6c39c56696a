#!/usr/bin/env python3
"""Sends the largest records through each route of the built server, with a kill partway."""
from harness import ACME, OPERATOR, call, issue, start_server

MAX_FIELDS = 10_000
MAX_BYTES = 1 << 20


def post(app, record, before, after, status=201, record_type="large"):
    report = {
        "actor": "a" * 500,
        "action": "b" * 500,
        "correlation": "c" * 500,
        "record": {"type": record_type, "id": record * 500},
        "before": before,
        "after": after,
    }
    return call(app, "POST", ACME + "/entries", report, status)


def wide(prefix, count=MAX_FIELDS - 1):
    return {f"{prefix}{i}": "v" * 95 for i in range(count)}


def deep(value):
    record = {str(i): value for i in range(4_500)}
    for _ in range(97):
        record = {"n": record}
    return record


def long(character, size=MAX_BYTES - 2):
    return {"k": character * size}


def every_entry(token, query):
    found, cursor = [], ""
    while cursor is not None:
        page = call(token, "GET", f"{ACME}/entries?limit=500&{query}{cursor}")
        found += page["entries"]
        cursor = page["next"] and f"&cursor={page['next']}"
    return found


def fields_of(token, record, record_type="large"):
    path = f"{ACME}/record?record_type={record_type}&record_id={record * 500}"
    return {field["field"]: field["value"] for field in call(token, "GET", path)["fields"]}


def post_largest(app):
    patterns = [f"/a{i}" for i in range(100)] + ["/*" * 97 + f"/{i}" for i in range(100)]
    call(OPERATOR, "PUT", "/record-types/large/sensitive-fields", {"fields": patterns})
    mistyped = "/" + "p" * 40_000 + "*"
    marks = {"fields": patterns[1:] + [mistyped]}
    refusal = call(OPERATOR, "PUT", "/record-types/large/sensitive-fields", marks, 400)
    assert mistyped in refusal["message"]

    # Each second post follows a gap in which every field differs.
    for record, shape in [("w", wide), ("d", deep), ("l", long)]:
        assert post(app, record, shape("a"), shape("b"))["gap"] is None
        assert post(app, record, shape("c"), shape("d"))["gap"] is not None

    assert post(app, "w", None, wide("a", MAX_FIELDS), 413)["error"] == "record_too_large"
    assert post(app, "l", None, long("a", MAX_BYTES - 1), 413)["error"] == "record_too_large"
    assert post(app, "l", None, {"k" * 500_000: [0] * 500_000}, 413)["error"] == "record_too_large"


def read_back(app, admin, auditor):
    assert [entry["id"] for entry in every_entry(auditor, "order=oldest")] == list(range(1, 10))
    assert len(call(auditor, "GET", ACME + "/entries/1")["changes"]) == 2 * (MAX_FIELDS - 1)
    seen = every_entry(admin, "order=oldest")
    assert [len(entry["masked"]) for entry in seen] == [100, 0, 0, 100, 100, 100, 0, 0, 0]
    assert call(admin, "GET", ACME + "/count?contains=no-such-text")["count"] == 0
    deepest = "/*" * 97 + "/4499"
    assert [entry["id"] for entry in every_entry(auditor, "field=" + deepest)] == [6, 5, 4]
    assert call(admin, "GET", f"{ACME}/count?field={deepest}&value=d")["count"] == 1
    assert call(auditor, "GET", ACME + "/count?field=" + "/*" * 4_000)["count"] == 0
    assert call(auditor, "GET", ACME + "/activity?value=1e" + "9" * 8_000)["gaps"] == 0
    for route in ["entries", "count", "activity", "groups"]:
        assert call(auditor, "GET", f"{ACME}/{route}?" + "x&" * 4_000, status=400)["field"] == "x"
    assert call(auditor, "GET", ACME + "/activity")["gaps"] == 3
    assert call(admin, "GET", ACME + "/groups")["groups"][0]["size"] == 6
    assert fields_of(admin, "w") == {"": {}} | {f"/{name}": v for name, v in wide("d").items()}
    assert len(fields_of(auditor, "d")) == 4_598 and len(fields_of(admin, "d")) == 4_498
    assert fields_of(admin, "l") == {"": {}, "/k": long("d")["k"]}
    assert post(app, "w", wide("d"), None)["gap"] is None
    assert fields_of(admin, "w") == {}


def nested(key, innermost, levels):
    """Puts an item inside that many lists, so that each of its paths gets the longest keys."""
    for _ in range(levels):
        innermost = {"l": [dict(innermost, k=key * 256)]}
    return innermost


def long_paths(key):
    return nested(key, {str(i): "v" * 78 for i in range(MAX_FIELDS - 16)}, 5)


def many_lists(key):
    return nested(key, {"x": {f"{i:080}": [] for i in range(MAX_FIELDS - 14)}}, 4)


def many_keyed(key):
    return nested(key, {"x": {f"{i:080}": [0] for i in range(MAX_FIELDS // 2 - 7)}}, 4)


def many_items(key):
    return {"ips": [f"{key}{i:090}" for i in range(MAX_FIELDS - 2)]}


def many_names(key):
    item = {str(i): 0 for i in range(9_000)}
    for _ in range(86):
        item = {"": item}
    return nested(key, item, 5)


def long_key_name(key):
    return {"named": {f"{key}{i}": [{}] for i in range(MAX_FIELDS // 2 - 1)}}


def follow_largest_lists(app, admin, auditor):
    """Keys make these entries many times the size of their records. None may be refused."""
    declared = [{"field": "/*" * 9 + f"/{i}"} for i in range(192)]
    declared += [{"field": "/l/*" * levels + "/l", "key": "k"} for levels in range(5)]
    declared += [{"field": "/*" * 10}, {"field": "/ips"}, {"field": "/named/*", "key": "k" * 55_000}]
    call(OPERATOR, "PUT", "/record-types/keyed/lists", {"lists": declared})
    assert call(OPERATOR, "GET", "/record-types/keyed/lists") == {"lists": declared}
    marks = ["/l/0" * 5 + f"/{i}" for i in range(200)]
    call(OPERATOR, "PUT", "/record-types/keyed/sensitive-fields", {"fields": marks})

    for record, shape, changes, masked, keyed, fields in [
        ("1", long_paths, 19_996, 400, 9, 10_000),
        ("2", many_lists, 19_996, 0, 7, 10_000),
        ("3", many_keyed, 19_996, 0, 9_993, 10_000),
        ("4", many_items, 19_996, 0, 1, 10_000),
        ("5", many_names, 18_200, 0, 9, 9_102),
        ("6", long_key_name, 19_996, 0, 0, 10_000),
    ]:
        # JSON takes six bytes for a control character, so those make the longest reply.
        versions = [shape(key) for key in ("\x01\x02\x03" if shape is many_keyed else "abc")]
        post(app, record, versions[0], versions[0], record_type="keyed")
        added = post(app, record, versions[1], versions[2], record_type="keyed")
        gap = call(admin, "GET", f"{ACME}/entries/{added['gap']}")
        assert (len(gap["changes"]), len(gap["masked"])) == (changes - masked, masked), shape
        assert len(gap.get("keyed", [])) == keyed, shape
        [entry] = call(auditor, "GET", ACME + "/entries?limit=1")["entries"]
        assert len(entry["changes"]) == changes, shape
        assert len(fields_of(auditor, record, "keyed")) == fields, shape
        assert len(fields_of(admin, record, "keyed")) == fields - masked // 2, shape

    largest = "field=/l&record_id=" + "2" * 500
    assert call(admin, "GET", f"{ACME}/count?{largest}")["count"] == 2
    assert call(auditor, "GET", f"{ACME}/activity?{largest}")["gaps"] == 1

    # With no declarations, each list is masked by one that the type used to have.
    call(OPERATOR, "PUT", "/record-types/keyed/lists", {"lists": []})
    marks = ["/*" * 10 + f"/{i}" for i in range(1, 201)]
    call(OPERATOR, "PUT", "/record-types/keyed/sensitive-fields", {"fields": marks})
    assert len(fields_of(admin, "3", "keyed")) == 14
    added = post(app, "7", many_keyed("a"), None, record_type="keyed")
    entry = call(admin, "GET", f"{ACME}/entries/{added['id']}")
    assert (len(entry["changes"]), len(entry["masked"])) == (14, MAX_FIELDS // 2 - 7)
    assert call(admin, "GET", f"{ACME}/count?from={entry['at']}&value=0")["count"] == 0


server = start_server()
try:
    app, admin, auditor = issue("application"), issue("administrator"), issue("auditor")
    post_largest(app)
    server.kill()
    server.wait()
    server = start_server()
    read_back(app, admin, auditor)
    follow_largest_lists(app, admin, auditor)
    server.terminate()
    assert server.wait(20) == 0, "the server didn't stop cleanly"
finally:
    server.kill()
