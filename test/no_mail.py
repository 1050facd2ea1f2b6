#!/usr/bin/env python3
# Runs the built server with the settings that README.md gives for a ship that has no mail, and gets
# a new scientist in. Only the built server refuses what's meant for a developer's own machine.
import http.client
import json
import os
import pathlib
import socket
import subprocess
import tempfile
import time
import uuid

PORT = int(os.environ["PORT"])


def settings_in_readme():
    readme = (pathlib.Path(__file__).resolve().parent.parent / "README.md").read_text()
    [line] = [line for line in readme.splitlines() if line.startswith("    ") and "ship.lan" in line]
    return dict(setting.split("=", 1) for setting in line.split())


def wait_until_listening(server):
    while server.poll() is None:
        try:
            return socket.create_connection(("127.0.0.1", PORT)).close()
        except ConnectionRefusedError:
            time.sleep(0.05)
    raise AssertionError("the server didn't start")


class Browser:
    cookie = ""

    def post(self, export, **arguments):
        """Returns the reply's status and its JSON."""
        headers = {
            "Host": "ship.lan:8080",
            "Origin": "http://ship.lan:8080",
            "Content-Type": "application/json",
            "Idempotency-Key": str(uuid.uuid4()),
            "Cookie": self.cookie,
        }
        connection = http.client.HTTPConnection("127.0.0.1", PORT, timeout=30)
        connection.request("POST", f"/_calls/{export}", json.dumps(arguments), headers)
        reply = connection.getresponse()
        cookies = [cookie.split(";")[0] for cookie in reply.headers.get_all("Set-Cookie", [])]
        self.cookie = "; ".join(cookies) or self.cookie
        return reply.status, json.loads(reply.read() or "null")

    def call(self, export, **arguments):
        status, result = self.post(export, **arguments)
        assert status == 200, (export, status, result)
        return result


def signed_in(name):
    browser = Browser()
    browser.call("account/sign_in", email=f"{name}@example.com", password="a-password")
    return browser


def invitation(name, role="scientist"):
    return {"name": name, "email": f"{name}@example.com", "role": role}


def bring_in(staff, name, role="scientist"):
    assert staff.call("people/link_start") == "http://ship.lan:8080/reset#"
    code = staff.call("people/invite_by_hand", **invitation(name, role))
    Browser().call("reset/set_password", code=code, password="a-password")
    return signed_in(name), code


def play():
    """Returns the links' codes."""
    leader, lee_code = bring_in(signed_in("admin"), "lee", "leader")
    dee, dee_code = bring_in(leader, "dee")
    assert dee.call("account/my_name") == "dee" and not dee.call("account/is_leader")
    assert Browser().post("reset/set_password", code=dee_code, password="another-password")[0] == 400
    assert leader.post("people/invite_by_hand", **invitation("dee"))[0] == 409
    assert dee.post("people/invite_by_hand", **invitation("eve"))[0] == 403
    signed_in("dee")
    return [lee_code, dee_code]


with tempfile.TemporaryDirectory() as data, tempfile.TemporaryFile("w+") as log:
    own = {"HOST": "127.0.0.1", "PORT": str(PORT), "DATA": data}
    admin = {"ADMIN_EMAIL": "admin@example.com", "ADMIN_PASSWORD": "a-password"}
    settings = {**settings_in_readme(), **own, **admin}
    server = subprocess.Popen([os.environ["PROGRAM"]], env=settings, stdout=log, stderr=log)
    try:
        wait_until_listening(server)
        codes = play()
    finally:
        server.kill()
        server.wait()

    log.seek(0)
    printed = log.read()
    assert not any(code in printed for code in codes), "a code is in the server's log"
