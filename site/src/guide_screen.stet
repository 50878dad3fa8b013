// The jury's rules, for the members who are judged by them.
import icons { Icon }
import ../../share/quorum { quorum }
import ./layout { Shell }

view Guide() at "/how-it-works" in Shell {
  <title>"How the jury works"</title>
  <hgroup>
    <h1>"How the jury works"</h1>
    <p>"Nothing is left to chance. The same ballots always give the same selection."</p>
  </hgroup>
  <div class="guide">
    <Point title="Enter your paintings" icon={icons.brush}>
      "Give each one’s title and its width with the frame. You can correct them until the secretary opens the vote."
    </Point>
    <Point title="Rank everyone else’s" icon={icons.vote}>
      "Only you can see your ballot, and you can change it until the vote closes, which takes at least {quorum} ballots. Everyone then sees who voted. Scores are never shown, since a unanimous one would give every ballot away."
    </Point>
    <Point title="Stand aside at no cost" icon={icons.hand}>
      "Two paintings are compared only on the ballots that rank both. What counts is the winner’s share, so four out of four is as strong as five out of five."
    </Point>
    <Point title="Strongest preferences first" icon={icons.lock}>
      "Head-to-head wins are locked in one by one. If A is locked above B, and B above C, a weaker win for C over A would form a circle, and is skipped. Ties go to the earlier entry."
    </Point>
    <Point title="First works before seconds" icon={icons.images}>
      "Going down the jury’s order, each member gets their best painting that still fits. Only then does any room that’s left go to extra works, in the same order."
    </Point>
    <Point title="Reserves step in" icon={icons.replace}>
      "If a painting is withdrawn, reserves fill its space. An extra work may have to give way to another member’s first, but nobody loses their only place. A secretary can withdraw a painting for its painter, and everyone sees who did and why."
    </Point>
  </div>
}

view Point(title: Str, icon: icons.Drawing, children: view()) {
  <article class="card stack">
    <span class="emblem"><Icon name={icon}/></span>
    <h2>{title}</h2>
    <p>children()</p>
  </article>
}
