#!/usr/bin/env python3
"""Judges 36 camera photos on a phone with a slow connection."""
import base64
import os
import time
import urllib.error

from chromium import Tab, chromium, within
from cooperative import URL, Client, admin_of_a_new_server, invited
from photo_exhibition import close_vote, enter_36_paintings, entries, open_vote_with_old_photos

# 4,000 by 3,000 pixels, with enough brushwork that it's saved as about 1 MB.
TAKE_PHOTO = """(async () => {
    let seed = 1804
    const dice = most => (seed = seed * 16807 % 2147483647) % most
    const pen = new OffscreenCanvas(4000, 3000).getContext("2d")
    for (const [count, size] of [[300, 1500], [20000, 100], [20000, 20]]) {
        for (let stroke = 0; stroke < count; stroke++) {
            pen.fillStyle = `hsl(${dice(360)} 60% ${30 + dice(50)}% / 0.7)`
            pen.fillRect(dice(4000 + size) - size, dice(3000 + size) - size, dice(size), dice(size))
        }
    }
    const jpeg = await pen.canvas.convertToBlob({type: "image/jpeg", quality: 0.9})
    return btoa(Array.from(new Uint8Array(await jpeg.arrayBuffer()), byte => String.fromCharCode(byte)).join(""))
})()"""

# Notes each time that the page is blank after it has appeared, or says that it has lost the server.
WATCH = """window.mishaps = new Set()
    let hasAppeared = false
    setInterval(() => {
        const isShown = !!document.querySelector("h1")?.checkVisibility({visibilityProperty: true, opacityProperty: true})
        if (hasAppeared && !isShown) mishaps.add("it went blank")
        if (/be reached|up to date|get through/.test(document.body?.innerText)) mishaps.add("it lost the server")
        hasAppeared ||= isShown
    }, 50)"""


class SlowTab(Tab):
    """Opens `address` at 1.6 Mbit/s down and 0.8 up, with 150 ms of delay."""

    def __init__(self, browser, member, address):
        super().__init__(browser, member)
        self.send("Network.emulateNetworkConditions", offline=False, latency=150, downloadThroughput=200_000, uploadThroughput=100_000)

        # A page that can't read its cookies throws away what the server drew, which is the worst case.
        for cookie in member.cookies:
            self.send("Network.setCookie", name=cookie.name, value=cookie.value, url=URL, httpOnly=True)
        self.send("Page.addScriptToEvaluateOnNewDocument", source=WATCH)
        self.opened = time.monotonic()
        self.visit(address)

    def by(self, seconds, what, condition):
        within(seconds, what, condition, since=self.opened)
        print(f"{time.monotonic() - self.opened:4.1f} s: {what}")

    def close(self):
        assert (mishaps := self.value("[...mishaps]")) == [], mishaps
        super().close()


def add_photos_by_page(browser, painter, show_id):
    tab = Tab(browser, painter)
    tab.visit(f"/exhibitions/{show_id}")
    within(30, "the page has loaded", lambda: tab.shows("Add photo") and tab.value("document.readyState == 'complete'"))
    for at in range(6):
        field = tab.send("Runtime.evaluate", expression=f"document.querySelectorAll('input[type=file]')[{at}]")
        tab.send("DOM.setFileInputFiles", objectId=field["result"]["objectId"], files=[os.path.abspath("camera.jpg")])
    within(60, "the photos are saved", lambda: all(it.get("photo_version") for it in entries(painter, show_id) if it["is_mine"]))
    tab.close()


def rearranges_and_casts(tab, judge, show_id):
    handle = "document.querySelector('#ballot [aria-label^=Move]')"

    def lifts_a_row():
        if tab.value(f"{handle}?.ariaPressed == 'true'"):
            return True
        if tab.value(f"{handle}?.focus(), !!{handle}"):
            tab.press(" ")
            time.sleep(0.2)

    tab.by(5, "a row of the ballot is lifted", lifts_a_row)
    dealt = tab.texts("#ballot cite")
    tab.press("ArrowDown")
    tab.press(" ")
    tab.value("scrollTo(0, document.body.scrollHeight)")
    tab.click("Cast my ballot")
    within(5, "the ballot is cast", lambda: tab.shows("This ballot is cast."))
    titles = {it["id"]: it["details"]["title"] for it in entries(judge, show_id)}
    saved = [titles[id] for id in judge.call("voting/my_ballot", exhibition_id=show_id)["ranking"]]
    assert len(saved) == 36 and saved == [dealt[1], dealt[0], *dealt[2:]]


def visitor_gets_no_picture(browser):
    requests = (it["params"]["request"]["url"] for it in browser.events if it.get("method") == "Network.requestWillBeSent")
    addresses = {address for address in requests if address.startswith(f"{URL}/photos/")}
    assert len(addresses) > 36
    for address in addresses:
        try:
            assert not Client().opener.open(address), f"a visitor got {address}"
        except urllib.error.HTTPError as refusal:
            assert refusal.code == 401


def reads_the_lists(browser, member, show_id):
    for pane, selector in ("wall", "#hung cite"), ("paintings", ".painting h3"):
        tab = SlowTab(browser, member, f"/exhibitions/{show_id}?tab={pane}")
        tab.by(5, f"the tab “{pane}” lists all 36", lambda: len(tab.texts(selector)) == 36)
        tab.click("The count")
        within(5, "another tab opens", lambda: tab.shows("Painter 6"))
        tab.close()


def zooms_in_on_a_wall(browser, member, show_id):
    def are_detailed():
        return [size == [2048, 1536] for size in tab.picture_sizes(".wall")]

    tab = Tab(browser, member)
    tab.visit(f"/exhibitions/{show_id}")
    within(30, "the drawings have thumbnails", lambda: are_detailed() == [False] * 36)
    tab.click("Zoom in")
    within(30, "the first wall has its photos", lambda: are_detailed() == [True] * 13 + [False] * 23)
    tab.close()


def judges_new_photos(browser, secretary, painters, judges):
    show_id = enter_36_paintings(secretary, painters)
    for painter in painters:
        add_photos_by_page(browser, painter, show_id)
    secretary.call("voting/open", exhibition_id=show_id)

    tab = SlowTab(browser, judges[0], f"/exhibitions/{show_id}")
    rearranges_and_casts(tab, judges[0], show_id)
    tab.value("document.querySelector('#ballot li:last-child').scrollIntoView({block: 'center'})")
    tab.by(30, "the last row has its picture", lambda: tab.picture_sizes("#ballot li:last-child"))
    assert len(tab.picture_sizes("#ballot")) < 30, "what's in sight didn't come first"
    tab.by(30, "all 36 pictures are there", lambda: len(tab.picture_sizes("#ballot")) == 36)
    tab.click("Look closer at No. 7")
    within(30, "the close-up has all its detail", lambda: tab.picture_sizes("dialog") == [[2048, 1536]])
    tab.close()
    visitor_gets_no_picture(browser)

    close_vote(secretary, judges[1:], show_id)
    reads_the_lists(browser, painters[0], show_id)
    zooms_in_on_a_wall(browser, painters[0], show_id)
    return secretary.opener.open(f"{URL}/photos/{entries(secretary, show_id)[0]['id']}").read()


def judges_old_photos(browser, secretary, painters, judges, photo):
    show_id = open_vote_with_old_photos(secretary, painters, photo)
    tab = SlowTab(browser, judges[0], f"/exhibitions/{show_id}")
    rearranges_and_casts(tab, judges[0], show_id)

    # At that speed they'd take three minutes.
    tab.send("Network.emulateNetworkConditions", offline=False, latency=0, downloadThroughput=-1, uploadThroughput=-1)
    within(60, "each picture shows in the end", lambda: len(tab.picture_sizes("#ballot")) == 36)
    tab.close()

    close_vote(secretary, judges[1:], show_id)
    reads_the_lists(browser, painters[0], show_id)


with admin_of_a_new_server() as admin, chromium() as browser:
    members = [invited(admin, number) for number in range(11)]
    with open("camera.jpg", "wb") as file:
        file.write(base64.b64decode(Tab(browser).value(TAKE_PHOTO)))
    saved_photo = judges_new_photos(browser, admin, members[:6], members[6:])
    assert len(saved_photo) > 1_000_000
    judges_old_photos(browser, admin, members[:6], members[6:], saved_photo)
