// The jury's rules, for the members who are judged by them.
import icons { Icon }
import ../../share/quorum { quorum }
import ./layout { Shell }

view Guide() at "/how-it-works" in Shell {
  <title>"How the jury works"</title>
  <hgroup>
    <h1>"How the jury works"</h1>
    <p>"Nothing is left to chance. The same ballots always give the same selection."</p>
  </hgroup>
  <div class="guide">
    <Point title="Enter your paintings" icon={icons.brush}>
      "Give each one’s title and its width with the frame. You can correct them until the secretary opens the vote."
    </Point>
    <Point title="Rank everyone else’s" icon={icons.vote}>
      "Only you can see your ballot, and you can change it until the vote closes, which takes at least {quorum} ballots. Everyone then sees who voted. Scores are never shown, since a unanimous one would give every ballot away."
    </Point>
    <Point title="Stand aside at no cost" icon={icons.hand}>
      "Two paintings are compared only on the ballots that rank both. What counts is the winner’s share, so four out of four is as strong as five out of five."
    </Point>
    <Point title="Strongest preferences first" icon={icons.lock}>
      "Head-to-head wins are locked in one by one. If A is locked above B, and B above C, a weaker win for C over A would form a circle, and is skipped. Ties go to the earlier entry."
    </Point>
    <Point title="First works before seconds" icon={icons.images}>
      "Going down the jury’s order, each member gets their best painting that still fits on any wall. Only then does any room that’s left go to extra works, in the same order."
    </Point>
    <Point title="The wall that fits best" icon={icons.ruler}>
      "A painting hangs wholly on one wall, with a gap between neighbors and none at the ends. Of the walls that it fits, it goes where it leaves the least room, and a tie goes to the wall listed earlier. If it fits none, it’s passed over. Works are never shuffled to make room."
    </Point>
    <Point title="Reserves step in" icon={icons.replace}>
      "If a painting is withdrawn, every other first work stays on its wall. A member who lost their first has their best hanging extra become it, where it hangs. Members with nothing hung then get a first from the reserves, as if no extras were up: on the wall just vacated if it fits there, or else on the one that fits best."
    </Point>
    <Point title="Extras make way" icon={icons.move_horizontal}>
      "After that, extra works stay on their walls, in the jury’s order, if they still fit. Those that gave way, and then the reserves, go on the wall that fits best, if any does. Nobody loses their only place. A secretary can withdraw a painting for its painter, and everyone sees who did and why."
    </Point>
    <Point title="Swapping two paintings" icon={icons.arrow_left_right}>
      "Once the vote is closed, a secretary can swap two paintings that hang on different walls, if each fits once the other has left. Nothing else moves or comes down, a first work stays a first, and the jury’s order stays as it was. A swap that would make room for a reserve is refused. Everyone sees who made each swap, and a later withdrawal finds each painting on its new wall."
    </Point>
  </div>
}

view Point(title: Str, icon: icons.Drawing, children: view()) {
  <article class="card stack">
    <span class="emblem"><Icon name={icon}/></span>
    <h2>{title}</h2>
    <p>children()</p>
  </article>
}
