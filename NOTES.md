# Notes

## Open questions
1. **Are five ballots enough to keep each one secret, now that the voters are named?** We say yes,
   as the ticket does. But a pair may have just three judges, and one who is outvoted can then tell
   how the other two ranked it. Say Cy, Di and Eve judge Sea and Hills, and Di puts Hills first. If
   Sea wins, Di knows that Cy and Eve both preferred it. Naming the voters only from six or seven
   ballots would make that rarer, but wouldn't rule it out.

## Rules that always hold

### Who may see and do what
- A **visitor** can only sign in. Accounts are by invitation, so a stranger can't vote.
- A **member** sees every exhibition, painting and result, and how many ballots are in. They enter,
  change and withdraw their own paintings, and cast and change their own ballot.
- A **secretary** is a member who also sets up exhibitions, opens and closes the vote, sees who has
  voted, withdraws paintings with a reason, and invites and disables members.
- Once a vote has closed with five ballots or more, every member sees who cast them. During the
  vote, or where it closed with fewer, only a secretary may learn who voted.
- An **admin** is a secretary who also gives out roles.

### Paintings
- Only its painter can enter, change or remove a painting.
- A painting is withdrawn only by its painter, who gives no reason, or by a secretary whose name and
  reason every member can see. A secretary can do that only once the vote has opened, and it has
  just the effect that the painter's own withdrawal would have.
- Nobody enters more paintings than the exhibition allows, or one that's wider than the wall.
- An exhibition that has 1,000 paintings takes no more. One that had more before this limit
  keeps them.
- The wall can't be made narrower than an entry that hasn't been withdrawn, nor the limit lower than
  what someone has entered. An exhibition can be deleted only while it has no paintings.
- Once the vote opens, no painting is added or changed. It can only be withdrawn, and that's final.
  Withdrawing it again changes nothing. Not even a wrong width can be corrected.

### Ballots
- Members see only their own ballots. That goes for the secretary and the admin too.
- Each member has one ballot. Only they can cast or change it, and only while the vote is open.
- A ballot ranks each of everyone else's paintings once, and never the member's own.
- Standing aside never counts against a painting: two paintings are compared only on the ballots
  that rank both. A painting that loses to none is above all that it beats, and all later entries.

### The result
- An exhibition goes from entries to the vote to the wall, and never back.
- The jury's order is the count of the saved ballots.
- The strongest head-to-head preferences are locked in first, and one is skipped only if it would
  form a circle with those that are locked. The jury's order follows every locked preference.
- A preference's strength is the winner's share of the ballots that ranked both paintings, so 4–0 is
  as strong as 5–0.
- A tie goes to the earlier entry. Of two equally strong preferences, the one whose winner was
  entered earlier is locked first, and then the one whose loser was entered later.
- The same ballots, with the same withdrawals in the same order, always give the same selection,
  whoever cast theirs first.
- A vote closes only once five different members have cast a ballot, so that at least three have
  judged each pair of its paintings. If withdrawals have left one painting or none, any number will
  do. A vote that an earlier release closed keeps its order and its wall, however few it had.
- A vote closes with an order that has each of its paintings once, apart from those that have been
  withdrawn, and no others.
- Once the vote is closed, the jury's order and the wall's measurements never change.
- Nobody gets a second work hung while another member's first would still fit, even if it would
  only fit with every second work taken down. So after a withdrawal, second works may give way.
- A member's first is their best-ranked painting that fits in what's left.
- The wall is never overfilled, and no reserve is left waiting that would fit in the space that's left.
- Works are taken in the jury's order, and none is hung twice.
- A withdrawn painting is never hung, and someone else's withdrawal never leaves you off the wall.

## Other rules
- The wall is one row, measured in whole centimeters. The secretary sets a gap to leave between
  neighbors, and none is needed at either end.
- A painting's height and photo are optional, and play no part in the selection. A photo can be
  replaced until the vote opens. The page sends only its picture, as a JPEG of up to 2,048 pixels
  a side, and the server takes up to 8 MB.
- The wall is drawn in the jury's order from the left, with the row centered. A painting that's
  over 4 m high is drawn 4 m high, and listed at the height that was entered.
- The secretary allows each member from 1 to 10 entries. A member needn't enter any in order to vote.
- A painting that's too wide for what's left is passed over, and a narrower one below it may be hung.
- After the first works, the rest are hung in the jury's order, be they seconds or thirds.
- After a withdrawal, works that are hanging come before reserves of the same kind, so a reserve
  that has come in stays.
- The count is plain ranked pairs, even where a painter's own ballot costs them their place.
- A painting that's withdrawn during the vote is left out of the count, and ballots that ranked it
  still stand.
- A member who painted all that's left can cast an empty ballot, which is one of the five.
- A secretary's reason has 1 to 200 characters, and isn't blank. It's shown with the name that they
  have now, as a painting is with its painter's. Both are beside the painting and in the wall's list
  of changes, which has those from before the close under "During the vote".
- A ballot starts in a different order for each member, so that no entry is on top for everyone.
- The voters are listed on the count's tab by the names that they have now, one for each ballot,
  even if two are the same. The order is alphabetical, whatever the case or the accents.
- The secretary is trusted with the list of members, and can invite a voter until the close.
- Head-to-head scores are never shown, since a 5–0 would tell how five people voted. The
  skipped preferences and the number of locks are shown only if there were five ballots or more.
- The vote opens only with two paintings or more.
- The secretary's desk, and a refusal to close, say how many more ballots are needed. Members see
  beside their ballot that five are required.
- An opening day can't be set in the past, by the date in Haiti. It's only a notice, and closes nothing.
- A disabled member's paintings and ballot still count, and the ballot is one of the five.
