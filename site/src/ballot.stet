// A member's own ballot, which they can rearrange while the vote is open.
import calls
import icons { Icon }
import extra/sortable
import widgets/toasts
import ../../share/quorum { quorum }
import ../../src/exhibitions { Overview }
import ../../src/paintings { Entry }
import ../../src/voting { BallotPaper }
import ./catalog { Catalog }
import ./entry_rows { EntryLine }

// The order on the screen. A painting may be withdrawn while the member is still arranging the
// rest.
pub fn shown_ranking(paper: BallotPaper, arranged: List<Text>?) -> List<Text> {
  (arranged else paper.ranking).filter(id => paper.ranking.has(id))
}

// `arranged` is the order as the member last left it, which may match the paper at one moment and
// not the next. The screen keeps it, so that it outlasts a look at another tab.
pub view BallotPane(show: Overview, paper: BallotPaper, edit arranged: List<Text>?) {
  <div class="with-aside">
    <section class="stack" id="ballot">
      if show.stage is :closed {
        <PastBallot show={show} paper={paper}/>
      } else if paper.ranking.is_empty() {
        <EmptyBallot show={show} paper={paper}/>
      } else {
        <OpenBallot show={show} paper={paper} arranged={edit @arranged}/>
      }
    </section>
    <BallotNotes show={show}/>
  </div>
}

fn moved(take ranking: List<Text>, move: sortable.Move<Text>) -> List<Text> {
  move.apply(edit ranking, id => id)
  ranking
}

view OpenBallot(show: Overview, paper: BallotPaper, edit arranged: List<Text>?) {
  live catalog = Catalog.of(show.entries)
  live ranking = shown_ranking(paper, @arranged)
  live board = sortable.board(
    [@catalog.with_ids(@ranking)],
    entry => entry.id,
    entry => entry.details.title,
    on.move: @arranged = moved(@ranking, value),
  )

  // A row that's lifted is drawn in its new place, though it isn't there until it's dropped.
  live seen = if @board.planned is some(move) { moved(@ranking, move) } else { @ranking }
  live is_cast = paper.revision > 0 and @seen == paper.ranking
  live decision = calls.deciding_on(paper.revision)

  fn keep_lifted_row() {
    if @seen != @ranking { @arranged = @seen }
  }

  action cast() {
    skip if running

    keep_lifted_row()
    sent = copy @arranged
    await Server.voting.cast(show.id, @ranking, @decision.seen)
    if @arranged == sent { @arranged = none }
    toasts.show("Mèsi! Your ballot is in.", kind: :success)
  }

  <hgroup>
    <h2>"Rank everyone else’s paintings"</h2>
    <p>"Put your favorite at the top. Drag a row, or tap its handle and then its new place."</p>
  </hgroup>
  <sortable.Column class="ranking" board={@board} index={0} label="Your ranking">
    view row(entry) {
      <EntryLine entry={entry} place={@ranking.find(entry.id).map(at => at + 1)}/>
    }
  </sortable.Column>
  <div class="cast-bar">
    <p role="status">
      if cast.running {
        "Your ballot is on its way."
      } else if @is_cast {
        "This ballot is cast. You can change it until the vote closes."
      } else if paper.revision > 0 {
        "Your earlier ballot stands until you cast this one."
      } else {
        "This order doesn’t count until you cast it."
      }
    </p>

    // A press outside the list puts a lifted row back, and that comes before the click.
    <button
      class="primary"
      disabled={@is_cast or cast.running}
      on.pointerdown={keep_lifted_row()}
      on.focus={keep_lifted_row()}
      on.click={cast()}
    >
      <Icon name={icons.vote}/>"Cast my ballot"
    </button>
  </div>
}

// If one member painted all that's left, a cooperative of five still needs their ballot.
view EmptyBallot(show: Overview, paper: BallotPaper) {
  live decision = calls.deciding_on(paper.revision)

  <div class="empty">
    <p>"Nobody else has a painting here, so you have nothing to rank."</p>
    if paper.revision == 0 {
      <button on.click={await Server.voting.cast(show.id, [], @decision.seen)}>
        "Cast an empty ballot"
      </button>
    } else {
      <p role="status">"Your ballot is in."</p>
    }
  </div>
}

view PastBallot(show: Overview, paper: BallotPaper) {
  if paper.revision == 0 {
    <p class="empty">"You didn’t cast a ballot before the vote closed."</p>
  } else {
    <h2>"How you ranked them"</h2>
    <ol class="list">
      for at, entry in Catalog.of(show.entries).with_ids(paper.ranking) {
        <li><EntryLine entry={entry} place={at + 1}/></li>
      }
    </ol>
  }
}

view BallotNotes(show: Overview) {
  live own = show.entries.filter(entry => entry.is_mine and not entry.is_withdrawn)

  <aside class="stack">
    <div class="card stack">
      <h3><Icon name={icons.lock}/>"Your ballot is yours alone"</h3>
      <p class="muted">
        "The secretary can see that you’ve voted, and so can everyone once {quorum} or more ballots are counted. Nobody sees how."
      </p>
      if show.stage is :closed and show.ballot_count < quorum {
        <p class="muted">
          "With fewer than {quorum} ballots, though, the result itself may give yours away."
        </p>
      }
      <p id="turnout">
        "{show.ballot_count.with_noun("ballot is", "ballots are")} in."
        if show.stage is :voting and show.entries.count(entry => not entry.is_withdrawn) > 1 {
          " At least {quorum} are required."
        }
      </p>
    </div>
    if not @own.is_empty() {
      <div class="card stack" id="aside">
        <h3><Icon name={icons.hand}/>"You stand aside from"</h3>
        for entry in @own { <EntryLine entry={entry}/> }
        <p class="muted">
          "The others judge your work. Leaving it off your ballot costs it nothing."
        </p>
      </div>
    }
  </aside>
}
