"""Runs the built program, and calls it as a mechanic or an engineer would."""
import contextlib
import http.client
import json
import os
import subprocess
import time


def call(method, path, body=None, headers={}):
    connection = http.client.HTTPConnection("127.0.0.1", int(os.environ["PORT"]), timeout=600)
    with contextlib.closing(connection):
        connection.request(method, path, body, headers)
        reply = connection.getresponse()
        return reply.status, reply.read()


@contextlib.contextmanager
def running():
    """Kills the server on the way out, so that the next one starts as after a crash."""
    process = subprocess.Popen([os.environ["PROGRAM"]], env={**os.environ, "DATA": "data"})
    try:
        for _ in range(600):
            with contextlib.suppress(ConnectionError):
                if call("GET", "/healthz")[0] == 200:
                    break
            time.sleep(0.1)
        yield process
    finally:
        process.kill()
        process.wait()


def get(path, expected=200, headers={}):
    status, body = call("GET", path, headers=headers)
    assert status == expected, (path, status, body[:200])
    return body


def get_in_a_second(path):
    began = time.monotonic()
    body = get(path)
    took = time.monotonic() - began
    assert took < 1, (path, took)
    return json.loads(body)


def history(truck):
    return json.loads(get(f"/trucks/{truck}/history"))


def register(truck, recorder_bytes, **settings):
    body = json.dumps({"name": truck, "recorder_bytes": recorder_bytes, **settings})
    status, reply = call("POST", "/trucks", body, {"content-type": "application/json"})
    assert status == 201, reply


def dump_of(recorded, size, written):
    """Returns a full recorder's memory and write position, after `written` bytes of `recorded`."""
    position = written % size
    return recorded[written - position:written] + recorded[written - size:written - position], position


def upload(truck, memory, position):
    status, reply = call("POST", f"/trucks/{truck}/dumps?write_position={position}", memory)
    assert status == 201, (status, reply)
    return json.loads(reply)["dump"]


def rule(truck, route="rulings", **fields):
    body = json.dumps({"reason": "typo", **fields}, indent=4)
    status, reply = call("POST", f"/trucks/{truck}/{route}", body, {"content-type": "application/json"})
    return status, json.loads(reply)
