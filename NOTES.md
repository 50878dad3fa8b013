# Notes

## Rules that always hold

### Who may see and do what
- A **visitor** can only sign in. Accounts are by invitation, so a stranger can't vote.
- A **member** sees every exhibition, painting, photo and result, and how many ballots are in.
- A **secretary** is a member who also plans exhibitions, opens and closes the vote, sees who has
  voted, withdraws and swaps paintings, and invites and disables members, even during a vote.
- An **admin** is a secretary who also gives out roles.

### Exhibitions
- An exhibition goes from entries to the vote to the wall, and never back. It can be deleted only
  while it has no paintings.
- It has a list of 1 to 12 walls, and one gap for all. Each wall has a width, and a name of 1 to 40
  characters that isn't blank or another's, whatever the case or the spaces around it. Accents count.
- A vote closes only on the walls, their order and the gap as the secretary saw them. Those and the
  jury's order then never change.

### Paintings
- Only its painter enters, changes or removes a painting, and only until the vote opens. From then
  on, and not before, it can be withdrawn, which is final. Withdrawing it again changes nothing.
- It's withdrawn by its painter, who gives no reason, or by a secretary whose name and reason every
  member can see. The effect is the same.
- Nobody has more entries than the exhibition allows, or one that's wider than every wall, unless
  it's been withdrawn. No change of plan breaks that.
- An exhibition that has 1,000 paintings takes no more. One that had more before this limit
  keeps them.

### Ballots
- Each member has one ballot, which nobody else sees, not even a secretary or an admin. Only they
  cast or change it, and only while the vote is open.
- It ranks each of everyone else's paintings once, and never the member's own.
- When the page says that it's cast, it's saved in the order that was on the screen, even if a row
  was still lifted.
- Pictures that are slow, or never come, don't keep a member from reading a page or casting a ballot.
- A vote closes only on the ballots of five different members, unless withdrawals have left one
  painting or none. A disabled member's ballot is one of the five, and so is the empty one of a
  member who painted all that's left. A vote that an earlier release closed on fewer keeps its result.
- Members see who voted, the skipped preferences and the number of locks if, and only if, the vote
  has closed on five ballots or more. Head-to-head scores are never shown.
- The secretary's desk names everyone who's still to vote and isn't disabled, and says which of them
  haven't accepted their invitation, even one that has expired. Only if there are none does it say
  that everyone has voted. None of them prevents the close.

### The count
- The jury's order is the ranked-pairs count of the saved ballots, and follows every locked
  preference. It has each painting once, apart from those that were withdrawn during the vote.
  Ballots that ranked those still stand.
- Standing aside never counts against a painting. Two are compared only on the ballots that rank
  both, and a preference's strength is the winner's share of those, so 4–0 is as strong as 5–0. A
  painting that loses to none is above all that it beats, and all later entries.
- A tie goes to the earlier entry. Of two equally strong preferences, the one whose winner was
  entered earlier is locked first, and then the one whose loser was entered later.
- The same ballots and walls, with the same withdrawals and swaps in the same order, always give the
  same selection, whoever cast theirs first.

### The hanging
A work *fits* a wall if it can join those already there, with gaps between neighbors and none at the
ends. The *usual choice*, of the walls that it fits, is the one where it leaves the least room, with
a tie to the wall listed earlier.
- Each hung painting is wholly on one wall, no wall is overfilled, no withdrawn painting is hung,
  and no reserve fits any wall.
- Nobody gets a second work hung while another member's first would still fit. A painter with
  nothing hung has no work that would fit any wall, even with every extra taken down.
- At the close, works are taken in the jury's order: first works over the whole exhibition, and then
  extras, be they seconds or thirds. Each goes by the usual choice, or is passed over if it fits no
  wall. So a member's first is their best-ranked painting that fits in what's left.
- Works are never shuffled between walls to make room.
- After a withdrawal:
  1. Every other first stays on its wall. A painter who lost their first has their best-ranked
     hanging extra become it, where it hangs.
  2. Painters with nothing hung get a first from the reserves, in the jury's order, with only firsts
     counted as taking room. It goes on the wall just vacated if it fits there, and otherwise by the
     usual choice.
  3. Extras stay on their walls, in the jury's order, if they still fit.
  4. Extras that gave way, and then the reserves, each in the jury's order, are hung as extras by
     the usual choice.

### Swaps
- Once the vote is closed, a secretary can put two paintings that hang on different walls of one
  exhibition each on the other's wall. That never changes the jury's order, what's hung, which works
  are firsts, or where any other hangs.
- It's refused, with nothing changed, if either wouldn't fit once the other has left, or isn't where
  the secretary saw it. It's also refused if a reserve would then fit a wall, or a painter with
  nothing hung would have a work that fits with the extras taken down.
- Swaps and withdrawals take effect in the order in which they were made, and their records never
  change. Every member can see who made a swap, and when.

## Other rules

### Planning and entering
- Each wall is one row, measured in whole centimeters. Members see the walls' names and widths.
- A new plan starts with one wall named "Main wall", and so does one that was saved with one wall.
- The secretary allows each member from 1 to 10 entries. A disabled member's still count.
- An opening day can't be set in the past, by the date in Haiti. It's only a notice, and closes nothing.
- A painting's height and photo are optional, and play no part in the selection.

### Pictures
- The page sends a photo as a JPEG of up to 2,048 pixels a side, and the server takes up to 8 MB.
  With it goes a thumbnail, of up to 512 pixels and 60 KB.
- Lists and drawings show the thumbnail, or the photo if there's none. Looking closer at a painting,
  or zooming in on its wall, brings the photo.
- Apart from a close-up, a page fetches one thumbnail and one photo at a time, beginning with those
  nearest to what's in sight, and rests while its tab is hidden. One that fails, or is silent for a
  minute, is tried again after the others.

### Voting
- The vote opens only with two paintings or more.
- A ballot starts in a different order for each member, so that no entry is on top for everyone.
  Escape or Tab puts a lifted row back.
- While a ballot is on its way, the page says so, and it can be rearranged but not cast again.
- Members see how many ballots are required. The desk, and a refusal to close, say how many more.
- The dialog for closing a vote lists the walls. If a vote closes while a secretary is editing the
  plan, their unsaved changes to the walls and the gap are dropped.

### The result
- Each wall has its name, its drawing, its length used and left over, and its hanging list. An empty
  wall says so. The totals and the reserves cover the whole exhibition.
- The walls are drawn in the listed order and to one scale, each with its row centered and in the
  jury's order from the left. They're printed whole and to one scale too, each with its name and its
  list, however they're zoomed, dragged or scrolled.
- A painting that's over 4 m high is drawn 4 m high, and listed at the height that was entered.
- On a screen, the paintings' numbers keep a legible size, and a drawing scrolls sideways if they'd
  otherwise be crowded. They shrink only where making room would draw a painting over half the
  screen high, and on paper.
- The count's tab names each hung work's wall. It has a voter's name for each ballot, even if two
  are the same, in alphabetical order whatever the case or the accents.
- The list of changes has the withdrawals and swaps since the close, newest first, each with its
  time and the wall that each work left or came to. One that changed walls is reported as moved.
  What a secretary withdrew before the close is under "During the vote".
- A secretary's reason has 1 to 200 characters, and isn't blank. It's shown with their name, beside
  the painting and in the list of changes.
- Where there's more than one wall, a secretary picks a painting from the hanging lists, is offered
  just those that it can be swapped with, in the jury's order, and confirms. If there are none, the
  page says so.
