"""Starts the built program, and calls it, for the scripts in this folder."""
import contextlib
import json
import os
import subprocess
import time
import urllib.error
import urllib.request

ADMIN = "the-admin-token-for-scripts"
MILLION = 1_000_000
PORT = int(os.environ["PORT"])
PASS_TIME = "2100-01-01T00:00:00Z"
OVERWRITE_TIME = "2100-02-01T00:00:00Z"


class Refused(AssertionError):
    pass


def call(token, method, path, body=None, port=PORT):
    request = urllib.request.Request(
        f"http://127.0.0.1:{port}{path}",
        method=method,
        data=None if body is None else json.dumps(body).encode(),
        headers={"Authorization": f"Bearer {token}", "Content-Type": "application/json"},
    )
    try:
        with urllib.request.urlopen(request, timeout=150) as reply:
            return json.load(reply)
    except urllib.error.HTTPError as e:
        raise Refused(f"{method} {path}: {e.code} {e.read()[:300]}") from None


def refusal(*arguments):
    """Like `call`, but returns the text of its refusal, or "" if it's accepted."""
    try:
        call(*arguments)
        return ""
    except Refused as e:
        return str(e)


@contextlib.contextmanager
def server(port=PORT):
    settings = {**os.environ, "PORT": str(port), "ADMIN_TOKEN": ADMIN}
    with open(f"server-{port}.log", "w+") as log:
        process = subprocess.Popen([os.environ["PROGRAM"]], env=settings, stderr=log)
        try:
            wait_until_up(process, port)
            yield
        except BaseException:
            log.seek(0)
            print("".join(log.readlines()[-10:]))
            raise
        finally:
            process.terminate()
            process.wait()


def wait_until_up(process, port):
    for _ in range(600):
        assert process.poll() is None, "the server stopped"
        try:
            return urllib.request.urlopen(f"http://127.0.0.1:{port}/healthz").close()
        except OSError:
            time.sleep(0.1)
    raise AssertionError("the server never answered")


@contextlib.contextmanager
def timed(what, limit=None):
    """Prints how long its block takes, and fails if that's over `limit` seconds."""
    start = time.monotonic()
    yield
    seconds = time.monotonic() - start
    print(f"{seconds:6.2f} s  {what}", flush=True)
    assert limit is None or seconds <= limit, f"{what} took over {limit} s"


def psql(statements):
    command = ["psql", "-qX", "-v", "ON_ERROR_STOP=1", "-c", statements, os.environ["DATABASE_URL"]]
    subprocess.run(command, check=True)


def add_crew():
    """Returns the tokens of a new scientist, operator and planner."""
    team_id = call(ADMIN, "POST", "/teams", {"name": "Imaging"})["id"]
    accounts = [{"role": "scientist", "team_id": team_id}, {"role": "operator"}, {"role": "planner"}]
    ids = [call(ADMIN, "POST", "/accounts", {"name": "someone", **each})["id"] for each in accounts]
    return [call(ADMIN, "POST", f"/accounts/{id}/token")["token"] for id in ids]


def request_products(scientist, count, name="Limb"):
    body = {"title": name, "observations": [{"name": name}] * count}
    return [product["id"] for product in call(scientist, "POST", "/requests", body)["products"]]


def run(first, last):
    return {"first": first, "last": last}


def singles(numbers):
    return [run(number, number) for number in numbers]


def record(planner, id, first, last, port=PORT):
    body = {"packets": run(first, last), "overwrite_at": OVERWRITE_TIME}
    return call(planner, "PUT", f"/products/{id}/recording", body, port)


def add_pass(planner, capacity):
    return call(planner, "POST", "/passes", {"starts_at": PASS_TIME, "capacity": capacity})["id"]
