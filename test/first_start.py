#!/usr/bin/env python3
"""Follows README.md's "Starting it" in an empty folder, until the first painter is signed in."""
import os
import pathlib
import re
import shlex

from chromium import Tab, chromium, within
from cooperative import Client, eventually, serving

# The settings come from README.md itself, so that it can't drift from the program.
readme = (pathlib.Path(__file__).resolve().parent.parent / "README.md").read_text()
instructions = readme.split("## Starting it")[1].split("\n## ")[0]
build, (*assignments, program) = map(shlex.split, re.findall(r"^    (.+)$", instructions, re.MULTILINE))
assert build == ["stet", "build"] and program == "tmp/main"
settings = dict(assignment.split("=", 1) for assignment in assignments)


def sign_in(tab, email, password):
    tab.type("email", email)
    tab.type("password", password)
    tab.click("Sign in")
    within(30, f"{email} is signed in", lambda: tab.shows("Sign out"))


def printed_link():
    return re.search(r'to "ann@example.com".*\n.*"(http\S+)"', open("server.log").read())


with serving({**settings, "PORT": os.environ["PORT"]}), chromium() as browser:
    eventually(lambda: Client().opener.open(os.environ["URL"]))
    admin = Tab(browser)
    admin.visit("/")
    sign_in(admin, settings["ADMIN_EMAIL"], settings["ADMIN_PASSWORD"])
    admin.click("People")
    admin.type("name", "Ann")
    admin.type("email", "ann@example.com")
    admin.click("Invite")

    ann = Tab(browser)
    ann.visit(within(20, "the server prints Ann's link", printed_link)[1])
    ann.type("password", "ann's own password")
    ann.click("Set password")
    ann.click("Sign in with it")
    sign_in(ann, "ann@example.com", "ann's own password")
