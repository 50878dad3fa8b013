# The painters' jury

This web app chooses the exhibitions of a Haitian gallery cooperative, whose painters judge one another's work. Members enter paintings, and rank everyone else's on a private ballot. When the secretary closes the vote, the app combines the ballots by ranked pairs, which locks in the strongest head-to-head majorities first and skips any that would form a circle.

It then fills the walls in that order. Each painter's *first* work comes before anyone's *extra* one, and what doesn't fit waits in reserve. Each wall is drawn to scale, with a list to hang it from. If a painting is withdrawn, reserves come in, and a secretary can swap two paintings between walls. NOTES.md has the rules.

## Holding a small exhibition

A vote needs five ballots, so here you play five members in one browser, signing out to change who you are. First build the server and start it.

    stet build
    SMTP=log ADMIN_EMAIL=you@example.com ADMIN_PASSWORD=choose-a-long-one tmp/main

1. Open http://127.0.0.1:8080, and sign in with that address and password. You're the admin, who is also a secretary.
2. Under People, invite Ann, Bo, Cy and Di, at ann@example.com and so on. `SMTP=log` has the server print each mail and not send it, so each one's link is in your terminal, in quotes, under their address.
3. Under Exhibitions, press "Plan an exhibition". Give it the title Spring, make its wall 200 cm wide, leave the gap at 10 cm, and press "Open for entries".
4. Open each member's link, choose their password, and sign in with it. Open Spring, and press "Enter a painting" for each of theirs. Di enters nothing, and only judges.

   | Title | Painter | Width |
   |-|-|-|
   | Sea | Ann | 100 cm |
   | Market | Ann | 60 cm |
   | Hills | Bo | 80 cm |
   | Drums | Cy | 120 cm |

5. As yourself, open Spring, press "Open the vote", and confirm.
6. As each of the five, yourself included, open Spring, drag the rows into the order above, and press "Cast my ballot". A painter's own works aren't on their ballot.
7. As yourself, press "Close the vote", and confirm.

The page now draws the wall, with this hanging list. It's measured from the wall's left end, and you can print it.

| Title | Hangs at |
|-|-|
| Sea | 5–105 cm |
| Hills | 115–195 cm |

Market and Drums are in reserve. The jury preferred Market to Hills, but Market is Ann's second work and Hills is Bo's first. Drums is too wide for what Sea leaves.

## What's proved, and what's only tested

A rule that's proved holds for every input. The proofs are nearly all about the server, and `stet prove` checks them.

**The count.** It's proved that a vote closes with the ranked-pairs count of its saved ballots, each taken once, and that the order of casting makes no difference. It takes five ballots, so that at least three members have ranked each pair, unless one painting or none is left. The jury's order then never changes. A painting's scores are the same with or without its painter's ballot, and one that loses to none is above all that it beats. That the count is quick is only tested.

**Ballots.** It's proved that only its member can change a ballot, and only during the vote. It ranks just the others' paintings that haven't been withdrawn, each once, and it's saved and sent back in the order that was cast. What's on it changes nothing that anyone else is sent when they look at an exhibition, apart from the result. Members are sent the voters' names and the skipped majorities only once five ballots or more have been counted. That no other request gives a ballot or a voter away is only tested, and nothing checks how long a reply takes.

**The walls.** It's proved that members are sent the one hanging that the rules in NOTES.md give, after any withdrawals and swaps. No wall is overfilled, no withdrawn work is hung, and no reserve would fit. A painter who's left out has nothing that would fit even with every extra taken down. The page places the works that it's given a gap apart and inside their wall. Centering them and drawing them to scale are only tested.

**Withdrawals and swaps.** It's proved that a withdrawal leaves every other first on its wall, and that a swap only trades two paintings' walls. A secretary's swap is taken if, and only if, the rules allow it, and the server offers just the partners that it would take. Only a secretary can swap, or withdraw someone else's painting, and members are sent their name, and their reason for a withdrawal. Those records never change. What the list of changes says was moved is only tested.

**Plans and entries.** It's proved that only a secretary changes an exhibition, that it never skips a stage or goes back, and that its walls have different names and are fixed at the close. Only its painter changes a painting, and once the vote opens it can only be withdrawn. Nobody enters too many paintings or one that's wider than every wall, and no change of plan gets around that. An exhibition that has 1,000 paintings takes no more.

**Everything else is only tested.** That includes accounts, photos, the wording of refusals and the rest of the page, such as its casting a ballot in the order that it shows. Apart from swaps, it's only tested that a fair request succeeds, and mostly that it saves just what was asked. The same goes for a repeated request's being done once, for refusing a close on walls that have changed, and for ids' sorting in the order that things were done. The page is tested in Chromium and no other real browser, and keeping a wall on one sheet of paper was only checked by eye.

**Three rules are checked as the server runs.** Only a secretary sets someone else's name, a plan keeps to its limits on walls, and each saved swap is still allowed in its turn. If a swap weren't, neither its exhibition nor the list of exhibitions would open.

The proofs assume that the store gives back what was saved, and that what an earlier release saved is complete, as src/validity.stet defines it. They say nothing of a request that panics or runs out of memory.

## Limits and warnings

### Trust
- An invitation still works after its sender is disabled, even one for an admin.
- A secretary is trusted to invite voters and to withdraw any painting, and admins can demote or disable each other.
- A member's name can be another member's or invisible, and a reason for a withdrawal can be invisible too. Paintings and records are shown under the name that an account has now.
- A secretary who invites addresses of their own can read a lone voter's ballot from the result.
- The result can give votes away even with five honest ballots, and more so if an earlier release closed on fewer. Whoever has the server's files can read every ballot.
- The page removes a photo's location and makes its thumbnail, since this copy of Stet can do neither on the server. So a photo from an earlier release, or one sent without the page, may keep its location, and have no thumbnail or a false one.

### The result
- Voting can cost a painter their place, since ranked pairs chains majorities together. Say that two paintings fit, the other judges are evenly split, and Cy puts Bo above Ann. Ann is hung, unless she also votes and puts Cy above Bo.
- A changed entry keeps its turn for ties, so an early placeholder wins them.
- Works are never shuffled to make room, so a painting can wait in reserve though another arrangement would hold it.
- The order of withdrawals and swaps can change which reserve comes in, since one that has come in stays.
- A swap of two paintings of equal width can be refused for the sake of a reserve that would fit only with an extra taken down.
- A swap's record can't tell two paintings with one title apart.

### Size and speed
- A vote has to be counted within 10 s of CPU, so an exhibition takes at most 1,000 paintings. That many took about 1 s on 200 ballots and 5 s on 1,000, and nothing limits the number of members. An older exhibition with more paintings may need some withdrawn before it can close.
- Nothing limits the number of swaps, and each is replayed on every read. With 1,000 paintings and 1,500 swaps, the page opened in under 3 s.
- At 1.6 Mbit/s, a ballot of 36 can be used in about 2 s, and has its thumbnails in about 17 s. Photos that have no thumbnails take over three minutes.
- On paper, a wall of more than about 25 paintings runs on to a second sheet, and its numbers are small.

## Putting it online

Stet's pages are experimental, and this copy of Stet lacks its list of their bugs and its guides to deploying and backups. It also lacks the tools for `--verify`, the Dockerfile and the backup, so **those are untried**.

Run `stet release --verify --target x86_64-linux-gnu` and then `stet deploy docker`, which should add a Dockerfile and out/backup. Ship everything in out/, and give it these settings.
- HOST=0.0.0.0 serves other machines, on PORT or else 8080. HOSTS lists the names that people call it by, separated by commas, and it refuses any other but an address or a local name.
- STET_BEHIND_PROXY=https says that a proxy handles TLS. With no proxy, set it to `none`, and passwords and cookies then travel unencrypted.
- DATA is the folder that it saves in, on a disk that lasts. After the first start, set DATA_THERE=1, so that it won't start empty if that disk is missing.
- ADMIN_EMAIL and ADMIN_PASSWORD add an admin, without whom nobody can sign in to a new server. Use your own address, since its mail can reset the password. If no admin can sign in, a new address adds another.
- SMTP is the mail relay's HOST:PORT, without which nobody can be invited. SMTP_LOGIN is user:password@HOST if it needs a login, MAIL_FROM is the sender's address, and SITE_URL is where a mail's links lead.

Back it up with `out/backup --from FOLDER --to NEW_FOLDER`, and never with cp. Do that before you upgrade, since a release from before there were thumbnails can't read what this one saves.

## Working on it

`stet run --watch` and `stet test` need Node 22.15 or later, and some tests need Chromium. AGENTS.md says where things are in the code and its tests.

The page uses Stet's sortable list, data table, zoomable, uploads, tabs, dialogs and toasts. The hanging lists, the reserves, the voters and People aren't data tables, since they have pictures, buttons or bare names in place of columns. A swap's partners aren't a combobox, since on a phone it's easier to tap than to type, and they aren't dragged, since a row's order is the jury's.
