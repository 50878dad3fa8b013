# The painters' jury

A web app for a Haitian gallery cooperative whose painters judge one another's work. Members enter paintings, and rank everyone else's on a private ballot. When the secretary closes the vote, the app combines the ballots by ranked pairs, fills the wall with first works before seconds, and draws it to scale with a list to hang it from. If a painting is withdrawn, reserves come in.

NOTES.md has the rules, and the questions that the brief left open.

## Starting it

    stet build
    ADMIN_EMAIL=you@example.com ADMIN_PASSWORD=choose-a-long-one tmp/main

Open http://127.0.0.1:8080 and sign in. Give your name under your account, invite the painters and a secretary under People, and plan an exhibition. With no mail settings, the server prints each invitation's link. It also starts with no settings at all, but then has nobody who can sign in.

To work on it, use `stet run --watch` and `stet test`, which need Node 22.15 or later, and Chromium for a few tests.

## What's proved

| Rule | Proved | Only tested |
|-|-|-|
| The wall is never overfilled | For every hanging, with its gaps, before and after withdrawals. Nothing that's left out would fit | That it's given the saved widths, and that the page draws what it chose |
| First works come before seconds | A painter who's left out has nothing that would fit, even with every extra work taken down | That works are taken in the jury's order, and that none is hung twice |
| A withdrawal never costs someone else their place | A first work stays a first work, and only remaining works are hung | Finding the withdrawals, and replaying them in order |
| Ranked pairs | The locks never form a circle. The order has every painting once, follows every locked preference, and goes against every skipped one | Finding the majorities, taking the strongest first, breaking ties, and that the count finishes |
| Standing aside never counts against a painting | A ballot that leaves a painting out changes none of its scores | That strength is a share and not a margin. That no ballot ranks its member's own work is checked on every save |
| The same ballots give the same selection | The order of the ballots changes no score | That the jury's order is then the same |
| Members see only their own ballots | The compiler checks that a ballot is opened only to show it to its member, to check it on saving, and to count it | That no reply gives one away |
| Only its painter changes a painting, and after the vote opens only by withdrawing it | For every mutation | |
| Nobody enters too many paintings, or one that's wider than the wall | For every mutation | That a changed plan still suits the entries |
| Only its member changes a ballot, and only during the vote | For every mutation | That it ranks all of the others' paintings |
| Only a secretary changes an exhibition. It never goes back a stage, and its order and wall measurements are fixed at the close | For every mutation | |

The last four say what can't be saved. That a fair request succeeds is only tested, and nothing about the page is proved. The scenes in src/*.tests read the page back, and try races, lost replies and restarts. test/large_jury.py compares the built server's order of 250 paintings with a count of its own.

## Worth knowing
- The result follows from the ballots, so with very few voters it can show how they voted. Whoever has the server's files can read every ballot.
- Photos go to members as they were sent, at full size and with any location that's in them. The page says so.
- Admins can demote or disable each other.

## Reading the code
- src/jury/ has the count and the hanging, as plain functions with their claims. Start there.
- src/state.stet has the saved data and its rules, and src/access.stet says who may see what. Most other files in src/ export what the screens in site/src/ call.
- The page uses Stet's sortable list, data table, zoomable, uploads, tabs, dialogs and toasts. The hanging list, the reserves and People are plain lists and not data tables, since they have pictures or buttons in place of columns, and the first two have only one meaningful order.

## Putting it online
Stet's pages are experimental, and `stet doc KNOWN.pages` lists their known bugs.

For a hosting service, run `stet release --verify --target x86_64-linux-gnu` and then `stet deploy docker`, which adds a Dockerfile and out/backup. Ship everything in out/, and give it these settings. `stet doc DEPLOY BACKUPS` has the rest.
- HOST=0.0.0.0 serves other machines, and PORT is 8080 by default. HOSTS lists the names that people call it by, separated by commas, such as notes.example.com or a router's nas.lan or nas.fritz.box. The server refuses any other, apart from an address or a local name such as localhost.
- STET_BEHIND_PROXY=https says that a proxy in front of it handles TLS. With no proxy, as on a local network, set it to `none`. Passwords and cookies then travel unencrypted.
- DATA is the folder that it saves in, which has to be on a disk that lasts. After the first start, set DATA_THERE=1, so that it won't start empty if that disk is missing. Back it up with `out/backup --from FOLDER --to NEW_FOLDER`, and never with cp.
- ADMIN_EMAIL and ADMIN_PASSWORD add an admin. Use an address that's yours, since its mail can reset the password. If no admin can sign in, a new address adds another.
- SMTP is the mail relay's HOST:PORT, and SMTP_LOGIN is user:password@HOST if it needs a login. MAIL_FROM is the sender's address, and SITE_URL is where a mail's links lead.
