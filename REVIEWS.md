# Reviews

## 2027-01-09, of commit 1b3e9c8

I found two bugs, one in starting the app and one in printing. I found none in the count, the
hanging, swaps or who may see what.

### Bugs

**1. Started as README.md says, the app can't invite anyone.**
- Input: with no mail settings, run the two commands under "Starting it". Sign in, and under People
  invite Ann at ann@example.com.
- Right answer: she's invited, and the server prints her link. README.md says "With no mail
  settings, the server prints each invitation's link."
- What it did: the form said "This site can't send email yet.", and no link was printed. Accounts
  are only by invitation, so the admin stays alone and no vote can get five ballots. With `SMTP=log`
  it works. The server's log mentions that setting, and README.md doesn't.

**2. A wall that has been zoomed is printed cropped, and out of scale.** This is minor, since its
list is still right.
- Input: close the vote in the exhibition of the ticket for swaps, and swap Sea and Boats. Press
  "Zoom in" twice under Front, and print. I printed to a PDF from Chromium.
- Right answer: all of Front, at the scale of Door and Back. NOTES.md says that the walls are drawn
  to one scale, and the printout is what they're hung from.
- What it did: Front's drawing had part of Sea and part of Market, much enlarged, with no Rain, no
  numbers and no ends to the wall. Door and Back were printed whole.

### For the owner to decide
I saw each of these. They follow NOTES.md, but could hurt someone.
- **A swap can be refused though it changes no wall's free space.** This is part of the open
  question in NOTES.md. Take East 80 and West 100 with no gap, and in the jury's order Sea (Ann,
  50), Hills (Bo, 50), Drums (Cy, 70) and Market (Ann, 50). Swapping Ann's two, which are equally
  wide, gets "That swap would make room for “Drums”, which is in reserve." Drums would fit only if
  Market came down, which neither that message nor the guide says. In my random exhibitions, about
  3% of the pairs that fitted each other's walls were refused for a reserve's sake.
- **A secretary can hide who made a swap.** Sam swapped two paintings and then took Ann's name, and
  members were sent Ann as the one who swapped them. With the invisible character U+200E as a name,
  the list said "Swapped by , as secretary." That character also passes as a withdrawal's reason.
  Should a record keep the name that it was made under?
- **Paintings with the same title can't be told apart in a swap's record.** With two called
  "Untitled", the confirmation asks "Swap “Untitled” and “Untitled”?", and the list of changes says
  "“Untitled” moved from Door to Front. “Untitled” moved from Front to Door." Neither names a painter.
- **Voting can cost a painter their place.** The example in README.md happens as it's described.
- **A photo that's sent without the page keeps its Exif data,** where a camera puts the location,
  and other members can download that. Sent through the page, it was removed.

### What I tried
- 300 random exhibitions on the built server, against a model of the hanging that I wrote apart
  from the tests'. Each had swaps and withdrawals, first in turn and then racing. The walls, the
  partners offered, the refusals and the lists of changes all agreed.
- Swaps by a visitor, a member and a demoted secretary, with made-up paintings and walls, repeated
  after a restart, and after a restart with the clock set back. The last release's store took a swap
  and kept it. A store that was cut short was refused at the start.
- In Chromium, at phone and desktop sizes: double taps, replies lost for half a minute, a second
  member watching, another member signing in on the same page, odd widths and dates, and printing.
- Two secretaries editing the walls at once, invitations to addresses in use, and a photo after 40
  days and a restart.
- 1,000 paintings on 100 random ballots. The vote closed in 2 s, the walls opened in about 2 s, and
  the count's tab, with 80,000 skipped preferences, in under 1 s.
