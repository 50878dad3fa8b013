# The painters' jury

A web app for a Haitian gallery cooperative whose painters judge one another's work. Members enter paintings, and rank everyone else's on a private ballot. When the secretary closes the vote, the app combines the ballots by ranked pairs, fills up to 12 walls with first works before seconds, and draws them to one scale, each with a list to hang it from. If a painting is withdrawn, reserves come in. A secretary can swap two paintings between walls.

NOTES.md has the rules.

## Starting it

    stet build
    SMTP=log ADMIN_EMAIL=you@example.com ADMIN_PASSWORD=choose-a-long-one tmp/main

Open http://127.0.0.1:8080 and sign in. Give your name under your account, invite the painters and a secretary under People, and plan an exhibition. `SMTP=log` has the server print each mail in its terminal and not send it, so an invitation's link is there, in quotes, under that person's address. They open it on this machine, choose a password and sign in. To reach other machines and send real mail, see "Putting it online".

Without `SMTP`, nobody can be invited. The server also starts with no settings at all, but then has nobody who can sign in.

A vote needs five ballots to close. A cooperative of fewer than five can invite judges who enter nothing.

To work on it, use `stet run --watch` and `stet test`, which need Node 22.15 or later, and Chromium for some tests.

## What's proved
What's proved holds for every input. It's nearly all about the server, and "Where the proofs stop" has the gaps that these rules share.

### The count
A *preference* is a majority for one painting over another. A painter's *first* is the one work of theirs that takes priority, and any other that's hung is an *extra*.

| Rule | Proved | Only tested |
|-|-|-|
| The order is by ranked pairs | A vote closes with the count of its saved ballots, each taken once. Every preference is locked in, unless it would form a circle with locked ones that are at least as strong. The jury's order follows every lock, and leaves the rest to the order of entry. The count always ends | That the count is quick |
| Every pair is judged | A vote doesn't close unless at least three members have ranked each pair of the paintings that are still in it | How many more ballots are said to be needed |
| Standing aside never counts against a painting | Its score against every other painting is the same with or without its painter's ballot. If it loses to none, it's above all that it beats, and all later entries. How its painter ranks the others can still cost it its place (see Worth knowing) | |
| The same ballots give the same selection | The order in which they were cast makes no difference. Members are sent the one hanging that the rules in NOTES.md give for the jury's order, the walls, the gap, and the withdrawals and swaps in their order | That one wall is hung as it was before there could be more |
| Members see only their own ballots | What's on a ballot changes nothing that anyone else is sent when they look at an exhibition, apart from the result of the count. The skipped preferences and the number of locks are sent only if five members or more voted. A member is sent their own ballot as it's saved, less any withdrawn paintings. The server opens a ballot only for its member, to check it on saving, and to count it | That no other request gives one away. Nothing checks how long a reply takes, or what can be worked out from the result |
| Members see who judged them | They're sent one name for each ballot once the vote has closed with five or more, and not otherwise | The names' order, and that no other request tells a member who voted |

### The walls

| Rule | Proved | Only tested |
|-|-|-|
| No wall is overfilled | After any withdrawals and swaps, each wall's works and gaps fit it. Each hung work is on just one wall, no withdrawn work is hung, and no reserve would fit any wall. The page is sent the saved widths, and places the works that it's given in order, a gap apart and inside their wall. It draws none over 4 m high | That each row is centered, the centimeters that the page shows, and that the drawings are to one scale with legible numbers |
| First works come before seconds | After any withdrawals and swaps, each painter who's hung has one first. A painter who's left out has nothing that would fit any wall, even with every extra taken down | |
| Works are taken in the jury's order | Each is hung in its turn if it fits a wall. At the close, a work is passed over for a lower one only if it's wider, or if its painter has a first already and the lower one is someone else's first | |
| A withdrawal never costs someone else their first | Every other first stays on its wall, though an extra may move or come down. A painter who had any other work hanging still has a first | |
| A secretary withdraws in the open | Every member is sent that secretary's name and reason with the painting. The rules above hold whoever withdrew it | That every account has a name |
| A swap only trades two walls | Each of the two paintings gets the other's wall. The jury's order, which works are firsts, and every other work stay as they were. Every member is sent each saved swap once, with its time and its secretary's name | |
| A swap is refused only for a listed reason | A secretary's swap is taken if, and only if, the vote is closed, the two hang on different walls where the secretary saw them, each fits once the other has left, and that makes no room for a reserve. For a painter with nothing hung, room that only extras fill counts as room. The server offers just the partners that it would take | That the page sends the walls that it showed |

### What can't be saved
These are proved of every request that changes the data, and checked on every save too.
- Only a secretary changes an exhibition. It never skips a stage or goes back, and its walls, their order and the gap are fixed at the close.
- No two of an exhibition's walls have the same name, whatever the case.
- Only its painter changes a painting, and after the vote opens only by withdrawing it. From then on a secretary can withdraw it too, but only with a reason and under their own account. A withdrawal's record never changes.
- Nobody enters too many paintings, or one that's wider than every wall. A plan isn't changed so as to break either rule, or deleted while it has paintings. A withdrawn painting may be wider than all of the new walls.
- No painting is added to an exhibition that has 1,000.
- Only its member changes a ballot, and only during the vote. It ranks each of the others' paintings once, apart from any that are withdrawn, and nothing else.
- A vote closes only with five ballots or more, unless one painting or none is left.
- A vote closes with an order that has each of its paintings once, apart from any that are withdrawn. That order never changes.
- Only a secretary saves a swap, under their own account and after the close. Its record never changes.

These are checked as the server runs, and aren't proved:
- On every save, that only a secretary sets someone else's name.
- As a plan is read, the number of walls and the length of their names.
- Whenever the walls are worked out, that each saved swap is still allowed in its turn. If one weren't, neither that exhibition nor the list of exhibitions would open.

### Where the proofs stop
- **Doing what was asked.** That a fair request succeeds, and saves what was asked and nothing more, is mostly only tested. It's proved that a ballot is saved in the order that was sent, and that a fair swap is taken and saved. It's only tested that a request that's sent twice is done once, and that a close is refused if the walls have changed since the secretary saw them.
- **Which came first.** The proofs put entries, withdrawals and swaps in the order of their ids. That this is the order in which they were made is only tested.
- **The list of changes.** Which paintings it says were moved, brought in or taken down, and on which walls, is only tested.
- **Names.** A record keeps its account, but members are sent that account's present name, which its owner can change to anything, even someone else's.
- **The page.** All of it is only tested, apart from what's said of it under "No wall is overfilled". So are accounts, photos and the wording of refusals. In particular, it's only tested that the page sends a ballot in the order that it shows, that the desk waits for the right people, and that pictures hold nothing up. That printing keeps a wall in one piece was only checked by eye, in Chromium.
- **Saved data.** The proofs assume that the store gives back what was saved, and that ballots and results are complete, as src/validity.stet defines it. Every change is proved to keep them so, but what an earlier release saved isn't checked at a start.
- **Failures.** The proofs say nothing of a request that panics or runs out of memory.

That a vote closes with the count of its ballots isn't checked again on saving, which would mean counting twice. So run `stet prove` after changing the code.

The scenes in src/*.tests read the page back, and try races, lost replies and restarts. src/whole_jury.tests and src/jury/slow_hanging.tests compare random exhibitions with slow models. test/large_jury.py compares the built server's order of 250 paintings with a count of its own, closes six votes of 1,000 on 12 walls, one of them on 200 ballots, and then makes 100 swaps in that one and withdraws all of its paintings. src/old_store.tests opens data that four earlier releases saved. Three scripts drive the built server in Chromium: test/slow_connection.py times a ballot of 36 camera photos on a slow connection, test/stalled_pictures.py uses each screen while no picture ever comes, and test/first_start.py follows "Starting it" above.

## Worth knowing
- A ballot is cast in the order that's on the screen. A row that's been lifted and moved, and not dropped, is saved where it's shown. Escape or Tab puts it back first.
- Standing aside is no vote against a painting, but voting can still cost a painter their place, since ranked pairs chains preferences together. Say that two paintings fit, and the other judges are evenly split. If Cy puts Bo above Ann, Ann is hung. If Ann also votes, and puts Cy above Bo, she isn't.
- Works are never shuffled between walls to make room, so a painting can wait in reserve though another arrangement would hold it. Take two walls of 100 cm with no gaps, and works of 40, 40, 60 and 60 cm in the jury's order. The two small ones share a wall and the last is left out, though each wall could have held a 40 and a 60. The order in which the walls are listed settles ties.
- For the same reason, a swap that would make room for a reserve is refused, even though both paintings fit, so that swapping never changes what's shown. A swap that's taken can still change which reserve a later withdrawal brings in.
- The order of withdrawals matters, since a reserve that has come in stays. Take 200 cm with no gaps, and works of 150, 50, 200 and 100 cm in the jury's order. If the first is withdrawn and then the second, the fourth is hung. The other way round, the third is.
- The result follows from the ballots, so it can show how people voted, above all in a vote that an earlier release closed on fewer than five. Even with five, an outvoted judge may be able to tell how two others ranked a pair. Whoever has the server's files can read every ballot.
- On a connection of 1.6 Mbit/s, with nothing cached, a ballot of 36 can be used in about 2 s, and has all its pictures in about 17 s. Photos that were saved before there were thumbnails hold nothing up either, but 36 of them take over three minutes to come. A painter can add theirs again until the vote opens.
- The page makes each thumbnail, since this copy of Stet has no extra/thumbnail. So a painter who sends a photo without the page can leave the thumbnail out, or send one of something else.
- The page redraws a photo before sending it, which leaves out where it was taken. The server keeps what it's sent, since this copy of Stet has no extra/exif. So a photo that an earlier release saved, or that a painter sends without the page, may still have its location.
- A vote has to be counted within a request's 10 s of CPU. So an exhibition takes at most 1,000 paintings. At that limit, on an 8-core machine, 200 ballots closed in about 1 s, 500 in 2 s and 1,000 in 5 s. More weren't measured, and nothing limits the number of members. The walls add little: on 12, the server answered in 0.1 s even after 1,000 withdrawals, and a page of about 900 hung works opened in just over 1 s. An exhibition that had more paintings before the limit keeps them, and may need some withdrawn before it can close.
- Nothing limits the number of swaps, and each is replayed whenever the exhibition is read. With 1,000 paintings and 1,500 swaps, the server answered in about 0.2 s, the page opened in 2.6 s, and it listed a painting's partners in 1.2 s.
- On paper, a wall with more than about 25 paintings starts a new sheet, and its list runs on to the next. The numbers in a crowded drawing are small there.
- An exhibition that was saved with one wall is read as having one named "Main wall". Back up before you upgrade, since a release from before there were thumbnails can't read what this one saves.
- A secretary can invite voters, withdraw any painting and swap paintings, and members see all of that afterwards. They see it by names, which people choose and can change, so two can be the same.
- Admins can demote or disable each other.

## Reading the code
- src/jury/ has the count and the hanging, as plain functions with their claims. Start there. src/verdicts.stet and src/selection.stet tie those to the saved data.
- src/jury/fairness.stet, src/jury/hanging_rules.stet, src/selection_claims.stet, src/validity.stet, src/fair_close.stet and src/secrecy.stet say what the larger promises mean. They're only for the prover.
- src/state.stet has the saved data and its rules, and src/access.stet says who may see what. Most other files in src/ export what the screens in site/src/ call.
- Pictures are fetched in turn by site/src/photo_queue.stet, so that they leave the browser connections for everything else.
- The page uses Stet's sortable list, data table, zoomable, uploads, tabs, dialogs and toasts. The hanging lists, the reserves and People are plain lists and not data tables, since they have pictures or buttons in place of columns, and the first two have only one meaningful order. So are the voters, who are just names. A swap's partners are such a list too, and not a combobox, since on a phone it's easier to tap a picture's button than to type a title. Nor are they dragged, since a row's order is the jury's.

## Putting it online
Stet's pages are experimental, and `stet doc KNOWN.pages` lists their known bugs.

For a hosting service, run `stet release --verify --target x86_64-linux-gnu` and then `stet deploy docker`, which adds a Dockerfile and out/backup. Ship everything in out/, and give it these settings. `stet doc DEPLOY BACKUPS` has the rest.
- HOST=0.0.0.0 serves other machines, and PORT is 8080 by default. HOSTS lists the names that people call it by, separated by commas, such as notes.example.com or a router's nas.lan or nas.fritz.box. The server refuses any other, apart from an address or a local name such as localhost.
- STET_BEHIND_PROXY=https says that a proxy in front of it handles TLS. With no proxy, as on a local network, set it to `none`. Passwords and cookies then travel unencrypted.
- DATA is the folder that it saves in, which has to be on a disk that lasts. After the first start, set DATA_THERE=1, so that it won't start empty if that disk is missing. Back it up with `out/backup --from FOLDER --to NEW_FOLDER`, and never with cp.
- ADMIN_EMAIL and ADMIN_PASSWORD add an admin. Use an address that's yours, since its mail can reset the password. If no admin can sign in, a new address adds another.
- SMTP is the mail relay's HOST:PORT, and SMTP_LOGIN is user:password@HOST if it needs a login. MAIL_FROM is the sender's address, and SITE_URL is where a mail's links lead.
