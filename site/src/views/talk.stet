// The conversation so far.
import ../evening
import ../script/narration { Remark }

// The latest exchange always shows, and the rest gets any room that's left.
pub view Talk() {
  live latest = max(evening.transcript.size - 1, 0)

  <div class="earlier" role="region" aria-label="Said earlier">
    <div>
      for turn, remarks in evening.transcript[..@latest] key turn {
        for i, remark in remarks key i { <Line remark={remark}/> }
      }
    </div>
  </div>
  <div id="talk" class="talk" tabindex="-1" aria-live="polite">
    if evening.transcript.last() is some(remarks) {
      for i, remark in remarks key (@latest, i) { <Line remark={remark}/> }
    }
  </div>
}

// All of it, since a small window leaves no room for what was said earlier.
pub view Transcript() {
  <div class="transcript">
    if evening.transcript.is_empty() { <p class="aside">"Nothing has been said yet."</p> }
    for turn, remarks in evening.transcript key turn {
      for i, remark in remarks key i { <Line remark={remark}/> }
    }
  </div>
}

view Line(remark: Remark) {
  match remark {
    :aside(words) => <p class="aside">{words}</p>
    :yours(words) => <p class="bubble yours"><b class="sr-only">"You"</b><span>{words}</span></p>
    :question(asker, words) => {
      <p class="bubble question guest-{asker.name}"><b>{asker.title}</b><span>{words}</span></p>
    }
    :accusation(guest, words, evidence) => {
      <p class="bubble accusation">
        <b>{guest.title}</b>
        <span>{words}</span>
        <small>{evidence}</small>
      </p>
    }
  }
}
