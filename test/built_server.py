"""What the scripts in test/ and slow/ share: the built server, and the rows of a long flight."""
import http.client
import json
import os
import subprocess
import time
from contextlib import contextmanager

TOKEN = "a token for these scripts alone"
MAX_ROWS = 500_000
MAX_BODY = 32 << 20
HEADER = "time_s,pressure_pa,padding\n"


@contextmanager
def server():
    process = subprocess.Popen(
        [os.environ["PROGRAM"]], env={**os.environ, "ADMIN_TOKEN": TOKEN}, stdout=subprocess.PIPE, text=True
    )
    try:
        assert process.stdout.readline().startswith("ready")
        yield
    finally:
        process.terminate()
        process.wait()


def call(method, path, body=None, headers={}):
    started = time.monotonic()
    connection = http.client.HTTPConnection("127.0.0.1", int(os.environ["PORT"]), timeout=150)
    connection.request(method, path, body, {"authorization": f"Bearer {TOKEN}", **headers})
    reply = connection.getresponse()
    text = reply.read().decode()
    print(f"{method} {path}: {reply.status} in {time.monotonic() - started:.1f} s")
    return reply.status, text


def upload(log, **layout):
    parts = [('name="motor_class"', "J"), ('name="elevation_m"', "0"), ('name="log"; filename="a.csv"', log)]
    parts += [(f'name="{name}"', value) for name, value in layout.items()]
    body = "".join(f"--edge\r\nContent-Disposition: form-data; {name}\r\n\r\n{value}\r\n" for name, value in parts)
    headers = {"content-type": "multipart/form-data; boundary=edge"}
    status, text = call("POST", "/flights", (body + "--edge--\r\n").encode(), headers)
    return status, json.loads(text)


def row(i):
    """A minute on the pad, a coast to 1,960 m at 80 s, and a slow descent, at 1,000 samples a second."""
    seconds = i / 1000
    altitude = max(0, 1960 - 4.9 * (seconds - 80) ** 2) if seconds < 80.4 else 1959.216 - 3.92 * (seconds - 80.4)
    return f"{seconds:.3f},{101325 * (1 - altitude / 44330.77) ** 5.255876:.3f},{'x' * 47}\n"
