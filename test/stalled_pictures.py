#!/usr/bin/env python3
"""Uses every screen that has pictures while none of them ever comes.

A browser makes only six connections to a server, so whatever asks for too many pictures at once, or
doesn't give one up, leaves none for a ballot. It takes real connections to show that.
"""
import contextlib
import os
import pathlib
import select
import socket
import socketserver
import threading

from chromium import Tab, chromium, within
from cooperative import admin_of_a_new_server, invited
from photo_exhibition import close_vote, open_vote_with_old_photos

PORT = int(os.environ["PORT"])
JPEG = (pathlib.Path(__file__).resolve().parent.parent / "src/golden/red_and_blue.jpg").read_bytes()
is_stalling = True


class Relay(socketserver.BaseRequestHandler):
    """Passes everything on but a request for a picture, which it holds, and in the end cuts off."""

    def handle(self):
        browser, is_held = self.request, False
        with socket.create_connection(("127.0.0.1", PORT)) as server, contextlib.suppress(ConnectionError):
            while is_stalling or not is_held:
                for sender in select.select([browser, server], [], [], 0.1)[0]:
                    if not (data := sender.recv(1 << 16)):
                        return
                    is_held |= is_stalling and data.startswith(b"GET /photos/")
                    if not is_held:
                        (server if sender is browser else browser).sendall(data)


def follows(tab, label, text):
    tab.click(label)
    within(5, f"“{label}” leads to “{text}”", lambda: tab.shows(text))


with admin_of_a_new_server() as admin, chromium() as browser, socketserver.ThreadingTCPServer(("127.0.0.1", 0), Relay) as relay:
    relay.daemon_threads = True
    threading.Thread(target=relay.serve_forever, daemon=True).start()
    members = [invited(admin, number) for number in range(11)]
    closed_id, open_id = (open_vote_with_old_photos(admin, members[:6], JPEG) for _ in range(2))
    close_vote(admin, members[6:], closed_id)

    tab = Tab(browser, admin)
    tab.visit(f"http://127.0.0.1:{relay.server_address[1]}/exhibitions/{closed_id}")
    for label, text in [
        ("The count", "Painter 6"),
        ("The walls", "In reserve"),
        ("Zoom in", "In reserve"),
        ("Swap No. 0", "Choose"),
        ("Cancel", "In reserve"),
        ("Paintings", "From the other members"),
        ("Exhibitions", "You haven’t voted yet"),
        ("Photos", "Still to vote"),
    ]:
        follows(tab, label, text)

    for number in range(8):
        follows(tab, f"Look closer at No. {number}", "Close\n")
        tab.click("Close")
        within(5, "the close-up closes", lambda: not tab.shows("Close\n"))
    follows(tab, "Cast my ballot", "This ballot is cast.")
    assert admin.call("voting/my_ballot", exhibition_id=open_id)["revision"] == 1

    is_stalling = False
    within(30, "each picture shows in the end", lambda: len(tab.picture_sizes("#ballot")) == 36)
