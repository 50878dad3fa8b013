#!/usr/bin/env python3
"""Follows README.md's "Holding a small exhibition" in an empty folder, up to the hanging list."""
import os
import pathlib
import re
import shlex

from chromium import Tab, chromium, within
from cooperative import Client, eventually, serving

# The settings and the tables come from README.md itself, so that it can't drift from the program.
readme = (pathlib.Path(__file__).resolve().parent.parent / "README.md").read_text()
instructions = readme.split("## Holding a small exhibition")[1].split("\n## ")[0]
build, (*assignments, program) = map(shlex.split, re.findall(r"^    (.+)$", instructions, re.MULTILINE))
assert build == ["stet", "build"] and program == "tmp/main"
settings = dict(assignment.split("=", 1) for assignment in assignments)
paintings = re.findall(r"\| (\w+) \| (\w+) \| (\d+) cm \|", instructions)
hanging_list = re.findall(r"\| (\w+) \| (\d+–\d+ cm) \|", instructions)
reserves = re.search(r"(\w+) and (\w+) are in reserve", instructions).groups()

ADMIN = settings["ADMIN_EMAIL"], settings["ADMIN_PASSWORD"]
MEMBERS = {name: (f"{name.lower()}@example.com", f"{name}'s own password") for name in ["Ann", "Bo", "Cy", "Di"]}


def press(tab, label):
    """For a button that the instructions name."""
    assert f'"{label}"' in instructions, f"README.md doesn't say to press “{label}”"
    tab.click(label)


def sees(tab, text):
    within(30, f"the page says “{text}”", lambda: tab.shows(text))


def sign_in(tab, email, password):
    tab.type("Email", email)
    tab.type("Password", password)
    tab.click("Sign in")
    sees(tab, "Sign out")


def open_spring_as(tab, account):
    loaded = tab.value("performance.timeOrigin")
    tab.click("Sign out")
    within(30, "the page has loaded afresh", lambda: tab.value(f"performance.timeOrigin > {loaded}"))
    sign_in(tab, *account)
    tab.click("Spring")


def invite_members(tab):
    tab.click("People")
    for name, (email, _) in MEMBERS.items():
        tab.type("Their name", name)
        tab.type("Their email", email)
        tab.click("Invite")
        within(30, "the form is blank again", lambda: tab.value("document.forms[0].email.value == ''"))


def plan_spring(tab):
    tab.click("Exhibitions")
    press(tab, "Plan an exhibition")
    tab.type("Title", "Spring")
    tab.type("Width (cm) of wall 1", "200")
    press(tab, "Open for entries")
    sees(tab, "10 cm between works")


def join_and_enter(tab, name):
    email, password = MEMBERS[name]
    link = within(20, f"the server prints {name}'s link", lambda: re.search(f'to "{email}".*\n.*"(http\\S+)"', open("server.log").read()))
    tab.visit(link[1])
    sees(tab, "Choose a password")
    tab.type("Password", password)
    tab.click("Set password")
    tab.click("Sign in with it")
    sign_in(tab, email, password)
    tab.click("Spring")
    for title, painter, width in paintings:
        if painter == name:
            press(tab, "Enter a painting")
            tab.type("Title", title)
            tab.type("Width (cm)", width)
            tab.click("Enter it")
            sees(tab, f"{width} cm wide")


def cast_ballot(tab):
    dealt = within(30, "the ballot is there", lambda: tab.texts("#ballot cite"))
    order = [title for title, _, _ in paintings if title in dealt]
    for place, title in enumerate(order):
        if rises := tab.texts("#ballot cite").index(title) - place:
            tab.click(f"Move {title}")
            for key in ["ArrowUp"] * rises + [" "]:
                tab.press(key)
            within(30, f"{title} is in its place", lambda: tab.texts("#ballot cite")[place] == title)
    press(tab, "Cast my ballot")
    sees(tab, "This ballot is cast.")


with serving({**settings, "PORT": os.environ["PORT"]}), chromium() as browser:
    eventually(lambda: Client().opener.open(os.environ["URL"]))
    tab = Tab(browser)
    tab.visit("/")
    sign_in(tab, *ADMIN)
    invite_members(tab)
    plan_spring(tab)
    for name in MEMBERS:
        join_and_enter(tab, name)

    open_spring_as(tab, ADMIN)
    press(tab, "Open the vote")
    tab.click("Open it")
    sees(tab, "Rank everyone else’s paintings")
    for account in [*MEMBERS.values(), ADMIN]:
        open_spring_as(tab, account)
        cast_ballot(tab)

    press(tab, "Close the vote")
    tab.click("Close and count")
    sees(tab, "In reserve")
    assert hanging_list and list(zip(tab.texts("#hung cite"), tab.texts("#hung .number"))) == hanging_list
    assert tab.texts("#reserves cite") == list(reserves)
