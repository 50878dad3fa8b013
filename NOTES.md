# Notes

## Rules that always hold

### Who may see and do what
- A **visitor** can only sign in. Accounts are by invitation, so a stranger can't vote.
- A **member** sees every exhibition, painting and result, and how many ballots are in. They enter,
  change and withdraw their own paintings, and cast and change their own ballot.
- A **secretary** is a member who also sets up exhibitions, opens and closes the vote, sees who has
  voted, withdraws paintings with a reason, swaps paintings between walls, and invites and disables
  members.
- Once a vote has closed with five ballots or more, every member sees who cast them. During the
  vote, or where it closed with fewer, only a secretary may learn who voted.
- An **admin** is a secretary who also gives out roles.

### Walls
- An exhibition has a list of 1 to 12 walls, and one gap for all. Each has a width, and a name of
  1 to 40 characters that isn't blank or another wall's, whatever the case.
- Only a secretary adds, removes, renames, resizes or reorders walls, and only until the close.
- A vote doesn't close unless the walls, their order and the gap are as the secretary saw them.

### Paintings
- Only its painter can enter, change or remove a painting.
- A painting is withdrawn only by its painter, who gives no reason, or by a secretary whose name and
  reason every member can see. A secretary can do that only once the vote has opened, and it has
  just the effect that the painter's own withdrawal would have.
- Nobody enters more paintings than the exhibition allows, or one that's wider than every wall.
- An exhibition that has 1,000 paintings takes no more. One that had more before this limit
  keeps them.
- No change of plan leaves an entry too wide for every wall, unless it's been withdrawn, or makes
  the limit lower than what someone has entered. An exhibition can be deleted only while it has no
  paintings.
- Once the vote opens, no painting is added or changed. It can only be withdrawn, and that's final.
  Withdrawing it again changes nothing. Not even a wrong width can be corrected.

### Ballots
- Members see only their own ballots. That goes for the secretary and the admin too.
- Each member has one ballot. Only they can cast or change it, and only while the vote is open.
- When the page says that a ballot is cast, it's saved in the order that its member saw as they
  cast it.
- A ballot ranks each of everyone else's paintings once, and never the member's own.
- Standing aside never counts against a painting: two paintings are compared only on the ballots
  that rank both. A painting that loses to none is above all that it beats, and all later entries.

### Pictures
- Only members see a photo.
- Pictures that are slow, or never come, don't keep a member from reading a page or casting a ballot.

### The result
- An exhibition goes from entries to the vote to the wall, and never back.
- The jury's order is the count of the saved ballots.
- The strongest head-to-head preferences are locked in first, and one is skipped only if it would
  form a circle with those that are locked. The jury's order follows every locked preference.
- A preference's strength is the winner's share of the ballots that ranked both paintings, so 4–0 is
  as strong as 5–0.
- A tie goes to the earlier entry. Of two equally strong preferences, the one whose winner was
  entered earlier is locked first, and then the one whose loser was entered later.
- The same ballots and list of walls, with the same withdrawals and swaps in the same order, always
  give the same selection, whoever cast theirs first.
- A vote closes only once five different members have cast a ballot, so that at least three have
  judged each pair of its paintings. If withdrawals have left one painting or none, any number will
  do. A vote that an earlier release closed keeps its order and its hanging, however few it had.
- The secretary's desk says that everyone has voted only if everyone who's invited or has joined,
  and isn't disabled, has a ballot in.
- A vote closes with an order that has each of its paintings once, apart from those that have been
  withdrawn, and no others.
- Once the vote is closed, the jury's order, the walls and the gap never change.

### The hanging
A work *fits* a wall if it can join those already there, with gaps between neighbors and none at the
ends. The *usual choice*, of the walls that it fits, is the one where it leaves the least room, with
a tie to the wall listed earlier.
- Each hung painting is wholly on one wall, no wall is overfilled, and no reserve fits any wall.
- Nobody gets a second work hung while another member's first would still fit. A painter with
  nothing hung has no work that would fit any wall, even with every extra taken down.
- At the close, works are taken in the jury's order: first works over the whole exhibition, and
  then extras. Each goes by the usual choice, or is passed over if it fits no wall. So a member's
  first is their best-ranked painting that fits in what's left.
- Works are never shuffled between walls to make room.
- A withdrawn painting is never hung. A withdrawal never moves someone else's first work to another
  wall, or takes it down.
- After a withdrawal:
  1. Every other first stays on its wall. A painter who lost their first has their best-ranked
     hanging extra become it, where it hangs.
  2. Painters with nothing hung get a first from the reserves, in the jury's order, with only firsts
     counted as taking room. It goes on the wall just vacated if it fits there, and otherwise by the
     usual choice.
  3. Extras stay on their walls, in the jury's order, if they still fit.
  4. Extras that gave way, and then the reserves, each in the jury's order, are hung as extras by
     the usual choice.

### Swaps
- Only a secretary swaps paintings, and only once the vote is closed. Every member can see who did
  and when, and that record never changes.
- A swap puts two paintings that hang on different walls of one exhibition each on the other's wall.
  It never changes the jury's order, what's hung, which works are firsts, or where any other hangs.
- It's refused, with nothing changed, if either painting is in reserve or withdrawn, both are on one
  wall, either wouldn't fit once the other has left, or either isn't where the secretary saw it.
- It's also refused if it would break a rule of the hanging: if a reserve would then fit a wall, or a
  painter with nothing hung would have a work that fits with the extras taken down. The reserve
  isn't brought in instead, so swapping never changes what's shown.
- Swaps and withdrawals take effect in the order in which they were made.

## Other rules
- Each wall is one row, measured in whole centimeters.
- Two walls' names are also the same if they differ only in the spaces around them. Accents count.
- A new plan starts with one wall named "Main wall", and so does one that an earlier release saved.
- Before the close, members see the walls' names and widths. After it, each wall has its name, its
  drawing, its length used and left over, and a hanging list that's measured from its own left end.
  An empty wall says so. Printing keeps each wall's name, drawing and list together, and has every
  wall whole and to one scale, however it's zoomed, dragged or scrolled on the screen.
- The totals and the reserves cover the whole exhibition, and the count's table names each hung
  work's wall.
- The list of changes says which wall each work left or came to, and reports one that changed walls
  as moved. It has the swaps among the withdrawals, newest first, each with its time and the name
  that its secretary has now.
- Where there's more than one wall, a secretary picks a painting from the hanging lists, is offered
  just those that it can be swapped with, in the jury's order, and confirms. If there are none, the
  page says so. Swapping the same two again is just another swap.
- A painting's height and photo are optional, and play no part in the selection. A photo can be
  replaced until the vote opens. The page sends only its picture, as a JPEG of up to 2,048 pixels
  a side, and the server takes up to 8 MB. With it goes a thumbnail, of up to 512 pixels and 60 KB.
- Lists and drawings show thumbnails. Looking closer at a painting, or zooming in on its wall, brings
  the photo. One that has no thumbnail, as an earlier release's hasn't, is shown in its place.
- A page fetches one thumbnail and one photo at a time, beginning with those nearest to what's in
  sight, and rests while its tab is hidden. One that fails, or is silent for a minute, is tried
  again after the others.
- The dialog for closing a vote lists the walls. If a vote closes while a secretary is editing
  the plan, their unsaved changes to the walls and the gap are dropped.
- The walls are drawn in the listed order and to one scale, each with its row centered and in the
  jury's order from the left. A painting that's over 4 m high is drawn 4 m high, and listed at the
  height that was entered.
- On a screen, the paintings' numbers keep a legible size, and a drawing scrolls sideways if they'd
  otherwise be crowded. They shrink only where making room would draw a painting over half the
  screen high, and on paper.
- The secretary allows each member from 1 to 10 entries. A member needn't enter any in order to vote.
- A painting that's too wide for what's left is passed over, and a narrower one below it may be hung.
- After the first works, the rest are hung in the jury's order, be they seconds or thirds.
- The count is plain ranked pairs, even where a painter's own ballot costs them their place.
- A painting that's withdrawn during the vote is left out of the count, and ballots that ranked it
  still stand.
- A member who painted all that's left can cast an empty ballot, which is one of the five.
- A secretary's reason has 1 to 200 characters, and isn't blank. It's shown with the name that they
  have now, as a painting is with its painter's. Both are beside the painting and in the list
  of changes, which has those from before the close under "During the vote".
- While a ballot is on its way, the page says so, and it can be rearranged but not cast again.
- A ballot starts in a different order for each member, so that no entry is on top for everyone.
- The voters are listed on the count's tab by the names that they have now, one for each ballot,
  even if two are the same. The order is alphabetical, whatever the case or the accents.
- Five ballots are enough to name the voters, even though an outvoted judge may then be able to tell
  how two others ranked a pair.
- The secretary is trusted with the list of members, and can invite a voter until the close.
- Head-to-head scores are never shown, since a 5–0 would tell how five people voted. The
  skipped preferences and the number of locks are shown only if there were five ballots or more.
- The vote opens only with two paintings or more.
- The secretary's desk, and a refusal to close, say how many more ballots are needed. Members see
  beside their ballot that five are required.
- The desk names those who are still to vote, and says which of them haven't accepted their
  invitation, even one that has expired. None of them prevents the close.
- An opening day can't be set in the past, by the date in Haiti. It's only a notice, and closes nothing.
- A disabled member's paintings and ballot still count, and the ballot is one of the five.
