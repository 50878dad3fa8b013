// A painting as one line of a list.
import ../../src/paintings { Entry, Notice }
import ./close_up { Enlargeable }
import ./painting_size { size_text }

pub view EntryLine(entry: Entry, place: Int? = none, children: view()) {
  <div class="entry-line">
    if place is some(number) { <span class="place">"{number}"</span> }
    <div class="picture"><Enlargeable entry={entry}/></div>
    <div class="words">
      <div class="title"><cite>{entry.details.title}</cite> children()</div>
      <small><span>{entry.painter}</span><span>{size_text(entry.details)}</span></small>
    </div>
  </div>
}

pub view WithdrawalNotice(notice: Notice) {
  <p class="withdrawal-notice">
    "Withdrawn by " <bdi>{notice.secretary}</bdi> ", as secretary: " <bdi>"“{notice.reason}”"</bdi>
  </p>
}
