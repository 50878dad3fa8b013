# Reviews

## 2027-01-09, of commit 1b3e9c8

I found two bugs, one in starting the app and one in printing. I found none in the count, the
hanging, swaps or who may see what.

### Bugs

**1. Started as README.md says, the app can't invite anyone.**
- Input: with no mail settings, run the two commands under "Starting it". Sign in, and under People
  invite Ann at ann@example.com.
- Right answer: she's invited, and the server prints her link. README.md says "With no mail
  settings, the server prints each invitation's link."
- What it did: the form said "This site can't send email yet.", and no link was printed. Accounts
  are only by invitation, so the admin stays alone and no vote can get five ballots. With `SMTP=log`
  it works. The server's log mentions that setting, and README.md doesn't.

**2. A wall that has been zoomed is printed cropped, and out of scale.** This is minor, since its
list is still right.
- Input: close the vote in the exhibition of the ticket for swaps, and swap Sea and Boats. Press
  "Zoom in" twice under Front, and print. I printed to a PDF from Chromium.
- Right answer: all of Front, at the scale of Door and Back. NOTES.md says that the walls are drawn
  to one scale, and the printout is what they're hung from.
- What it did: Front's drawing had part of Sea and part of Market, much enlarged, with no Rain, no
  numbers and no ends to the wall. Door and Back were printed whole.

### For the owner to decide
I saw each of these. They follow NOTES.md, but could hurt someone.
- **A swap can be refused though it changes no wall's free space.** This is part of the open
  question in NOTES.md. Take East 80 and West 100 with no gap, and in the jury's order Sea (Ann,
  50), Hills (Bo, 50), Drums (Cy, 70) and Market (Ann, 50). Swapping Ann's two, which are equally
  wide, gets "That swap would make room for “Drums”, which is in reserve." Drums would fit only if
  Market came down, which neither that message nor the guide says. In my random exhibitions, about
  3% of the pairs that fitted each other's walls were refused for a reserve's sake.
- **A secretary can hide who made a swap.** Sam swapped two paintings and then took Ann's name, and
  members were sent Ann as the one who swapped them. With the invisible character U+200E as a name,
  the list said "Swapped by , as secretary." That character also passes as a withdrawal's reason.
  Should a record keep the name that it was made under?
- **Paintings with the same title can't be told apart in a swap's record.** With two called
  "Untitled", the confirmation asks "Swap “Untitled” and “Untitled”?", and the list of changes says
  "“Untitled” moved from Door to Front. “Untitled” moved from Front to Door." Neither names a painter.
- **Voting can cost a painter their place.** The example in README.md happens as it's described.
- **A photo that's sent without the page keeps its Exif data,** where a camera puts the location,
  and other members can download that. Sent through the page, it was removed.

### What I tried
- 300 random exhibitions on the built server, against a model of the hanging that I wrote apart
  from the tests'. Each had swaps and withdrawals, first in turn and then racing. The walls, the
  partners offered, the refusals and the lists of changes all agreed.
- Swaps by a visitor, a member and a demoted secretary, with made-up paintings and walls, repeated
  after a restart, and after a restart with the clock set back. The last release's store took a swap
  and kept it. A store that was cut short was refused at the start.
- In Chromium, at phone and desktop sizes: double taps, replies lost for half a minute, a second
  member watching, another member signing in on the same page, odd widths and dates, and printing.
- Two secretaries editing the walls at once, invitations to addresses in use, and a photo after 40
  days and a restart.
- 1,000 paintings on 100 random ballots. The vote closed in 2 s, the walls opened in about 2 s, and
  the count's tab, with 80,000 skipped preferences, in under 1 s.

## 2027-01-09, second review, of commit 4bdc36b

I looked where the first review didn't, and found one more bug. The code hasn't changed since that
review, so its two are still open.

### Bug

**On a slow connection, a ballot with photos goes blank, and then may not be cast.**
- Input: six members each enter six paintings, and add a photo to each through the page. Mine was
  4,000 × 3,000 pixels, and was saved as 1.2 MB. Open the vote. A judge who hasn't seen the photos
  opens the exhibition's address in Chromium, at a phone's size, with downloads held to 1.6 Mbit/s.
  They scroll to the end and press "Cast my ballot". There's no proxy, which README.md allows.
- Right answer: the ballot can be used within seconds, and is saved when it's cast, even if its
  pictures are still coming. Photos are optional, and the server was up and idle. With no photos,
  on the same connection, a ballot of 36 was ready in 1.4 s and saved at once.
- What it did: the ballot appeared, and at 3 s the whole page went blank. At 34 s it said "The
  server can't be reached. Please try again.", and at 37 s the ballot came back. That much happened
  in each of three runs. In one, casting then took 23 s, and in one it wasn't saved when I stopped
  after 29 s. In the third it ended after 64 s with "That didn't get through, and wasn't saved."
  The pictures are 61 pixels wide, and took 42 MB and 3½ minutes to arrive.
- At 0.8 Mbit/s the ballot was ready after 75 s, and casting failed. At 5 Mbit/s the page was blank
  for 11 s, and casting took 13 s. The walls of a closed vote go blank and give the same error at
  1.6 Mbit/s. Behind a simple HTTP/2 proxy of my own it was milder: both pages were ready in 20 to
  25 s, and blank for about half of that.

### For the owner to decide
I saw each of these. None breaks a rule in NOTES.md, but each could hurt someone.
- **A secretary can read a member's whole ballot by inviting themselves.** Only Fay had voted. Sam
  invited three more addresses of Sam's own, cast those ballots and Sam's as two opposite pairs, and
  closed. The jury's order was Fay's ballot exactly. It spends the vote, and members see the voters'
  names afterwards, but the ballot's page promises "Nobody sees how."
- **An early placeholder wins ties.** Ann entered "x", 1 cm wide, and then Bo entered Hills. Ann
  then changed hers to Sea, 100 cm wide. The judges split 2–2, and Sea took the only place as the
  earlier entry. Should a changed entry keep its turn?
- **The desk says "Everyone has voted." while someone who's invited hasn't accepted.** A secretary
  may close on that, for good. If the mail relay refused the invitation, only the server's log says so.
- **An invitation outlasts its sender.** An admin invited a second address as an admin, and was then
  disabled. The link still worked, and made that address an admin.
- **A row that's moved by the arrow keys but not dropped is cast in its old place.** I lifted Boats
  with Space, moved it from seventh to fifth, and clicked "Cast my ballot". It went back to seventh,
  and the page said "This ballot is cast."

### What I tried
All of this was on the built server, and the page was in Chromium only.
- 300 random votes, with ties, ballots cast again and withdrawals during the vote, against a count
  that I wrote apart from the tests'. The orders, the numbers of locks and the skipped preferences
  all agreed. 59 of them had circles.
- Ballots by mouse, keys and touch, on two devices, in nine tabs, across the end of a session, and
  with a withdrawal in mid-drag. Entering and casting while offline as the vote opened or closed.
  A ballot of 1,000 opened in 5 s with the CPU slowed fourfold, and was saved as shown.
- Killing the server ten times while six members cast ballots, which lost none that it had taken.
  A second server on the same data, a linked data folder, DATA_THERE, HOSTS and ADMIN_EMAIL.
- Invitations that were sent again, deleted, disabled or outranked, odd addresses, and 1,100 in
  a row. A mail relay that was down across a restart. Sessions after a new password, and calls from
  another site's page.
- Photos that were empty, cut short, SVG, one pixel high or 108 megapixels, replaced ten times, and
  on their way as the vote opened.
- The count's table, opening days in far time zones, widths in French notation, and a home page of
  60 exhibitions of 150 paintings, which opened in 1 s.

I couldn't try the Dockerfile or out/backup, since `stet deploy docker` needs a tool that this copy
of Stet lacks. The release built and passed its tests, but `--verify` lacks its tool too.
