"""What the scripts share. It has no #! line, so `stet test --scripts` doesn't run it as one."""
import json
import os
import subprocess
import urllib.error
import urllib.request

OPERATOR = "the-operators-long-token"
ACME = "/customers/acme"


def start_server():
    """Starts the built server, and returns its process once it listens."""
    environment = dict(os.environ, OPERATOR_TOKEN=OPERATOR)
    server = subprocess.Popen([os.environ["PROGRAM"]], env=environment, stdout=subprocess.PIPE)
    if not server.stdout.readline():
        server.kill()
        raise AssertionError("the server didn't start")
    return server


def call(token, method, path, body=None, status=200):
    request = urllib.request.Request(
        os.environ["URL"] + path,
        method=method,
        data=None if body is None else json.dumps(body).encode(),
        headers={"authorization": "Bearer " + token, "content-type": "application/json"},
    )
    try:
        reply = urllib.request.urlopen(request, timeout=60)
    except urllib.error.HTTPError as refusal:
        reply = refusal
    text = reply.read()
    assert reply.status == status, (method, path, reply.status, text[:300])
    return json.loads(text)


def issue(role):
    key = {"role": role, "customer": "acme", "label": role}
    return call(OPERATOR, "POST", "/keys", key, 201)["token"]
