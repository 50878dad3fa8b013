// The first screen lists the exhibitions, newest first.
import icons { Icon }
import ../../src/account
import ../../src/exhibitions { Overview }
import ../../src/paintings { Entry }
import ./artwork { Thumbnail }
import ./hung_walls { ranked }
import ./layout { Shell }
import ./plan_parts { PlanFacts, StageBadge }

view Home() at "/" in Shell {
  live shows = await Server.exhibitions.list()
  live is_secretary = await Server.account.is_secretary()

  <title>"Exhibitions"</title>
  <header>
    <hgroup>
      <h1>"Exhibitions"</h1>
      <p>"We judge one another’s work, and stand aside from our own."</p>
    </hgroup>
    if @is_secretary {
      <a class="button primary" href="/new-exhibition">
        <Icon name={icons.plus}/>"Plan an exhibition"
      </a>
    }
  </header>
  if @shows.is_empty() {
    <div class="empty">
      <Icon name={icons.images}/>
      <h2>"No exhibitions yet"</h2>
      <p>"Once the secretary has measured the walls, members can enter their paintings here."</p>
    </div>
  }
  for show in @shows { <ExhibitionCard show={show}/> }
}

view ExhibitionCard(show: Overview) {
  <article class="card exhibition">
    <div class="stack">
      <div class="row">
        <StageBadge stage={show.stage}/>
        <span class="muted">{show.entries.size.with_noun("entry", "entries")}</span>
        if show.stage is :voting {
          if show.has_voted {
            <span class="status success">"Your ballot is in"</span>
          } else {
            <span class="status warning">"You haven’t voted yet"</span>
          }
        }
      </div>
      <h2><a href="/exhibitions/{show.id}">{show.plan.title}</a></h2>
      <PlanFacts plan={show.plan}/>
    </div>
    <div class="preview">
      for entry in preview(show) { <Thumbnail entry={entry}/> }
    </div>
  </article>
}

// The first few entries, or once the vote is closed, the first few that are hung.
fn preview(show: Overview) -> List<Entry> {
  var entries = copy show.entries
  if show.selection is some(chosen) {
    hung = ranked(show.entries, chosen).filter(work => work.standing.wall() is not none)
    entries = hung.map(work => work.entry)
  }

  entries.truncate(3)
  entries
}
