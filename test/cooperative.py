"""What the scripts share: the built server, and members who call it as their pages would."""
import contextlib
import http.cookiejar
import json
import os
import re
import subprocess
import time
import urllib.error
import urllib.request
import uuid

PASSWORD = "a-long-test-password"
URL = os.environ["URL"]


class Refusal(Exception):
    pass


class Client:
    def __init__(self):
        self.cookies = http.cookiejar.CookieJar()
        cookies = urllib.request.HTTPCookieProcessor(self.cookies)
        self.opener = urllib.request.build_opener(urllib.request.ProxyHandler({}), cookies)

    def call(self, export, **arguments):
        return self.post(export, "application/json", json.dumps(arguments).encode())

    def set_photo(self, painting_id, jpeg):
        boundary = uuid.uuid4().hex.encode()
        arguments = json.dumps({"painting_id": painting_id, "photo": 1}).encode()
        parts = [(b'name="arguments"', arguments), (b'name="photo"; filename="photo.jpg"', jpeg)]
        form = b"".join(b"--%b\r\ncontent-disposition: form-data; %b\r\n\r\n%b\r\n" % (boundary, *part) for part in parts)
        self.post("photos/set", f"multipart/form-data; boundary={boundary.decode()}", form + b"--%b--\r\n" % boundary)

    def post(self, export, content_type, body):
        headers = {"content-type": content_type, "origin": URL, "idempotency-key": str(uuid.uuid4())}
        request = urllib.request.Request(f"{URL}/_calls/{export}", body, headers)
        try:
            return json.loads(self.opener.open(request, timeout=60).read() or "null")
        except urllib.error.HTTPError as refusal:
            raise Refusal(f"{export}: {refusal.code} {refusal.read()}")


def eventually(attempt):
    for _ in range(1200):
        try:
            return attempt()
        except (OSError, IndexError):
            time.sleep(0.05)
    return attempt()


def signed_in(email):
    client = Client()
    client.call("account/sign_in", email=email, password=PASSWORD)
    return client


def invited(secretary, number):
    email = f"painter{number}@example.com"
    secretary.call("people/invite", name=f"Painter {number}", email=email, role="member")

    # The log may end in half a line, so a link only counts once its closing quote is there.
    code = eventually(lambda: re.findall(r'/reset#([\w.-]+)"', open("server.log").read())[number])
    Client().call("reset/set_password", code=code, password=PASSWORD)
    return signed_in(email)


@contextlib.contextmanager
def serving(settings):
    with open("server.log", "w") as log:
        server = subprocess.Popen([os.environ["PROGRAM"]], env=settings, stdout=log, stderr=log)
        try:
            yield
        finally:
            server.terminate()
            server.wait()


@contextlib.contextmanager
def admin_of_a_new_server():
    with serving({**os.environ, "ADMIN_EMAIL": "admin@example.com", "ADMIN_PASSWORD": PASSWORD, "SMTP": "log"}):
        yield eventually(lambda: signed_in("admin@example.com"))
