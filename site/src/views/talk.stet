// The conversation so far.
import browser
import ../evening
import ../preferences
import ../script/narration { Remark }

// Whether a question is open, in a window that's larger than any phone's, even on its side.
fn is_asking_on_a_laptop() -> Bool {
  (width, height) = Window.size()
  evening.now.question() is not none and width >= 1024 and height >= 500
}

// Puts the cards at the foot of the window, but never so that the question is above its top.
fn show_the_answers() {
  (document.query_selector("#choices") else return).scroll_into_view(block: :end)
  (document.query_selector(".talk .question") else return).scroll_into_view(block: :nearest)
}

// The latest exchange always shows, and the rest gets any room that's left.
pub view Talk() {
  live latest = max(evening.transcript.size - 1, 0)

  // On a phone, what's just been said may be off the screen. After a confession the page stays
  // where it is, to show the planks falling.
  task follow_the_talk {
    restart on evening.turn

    if is_asking_on_a_laptop() { return }
    if evening.turn > 0 and evening.now.event is not :confessed(_, _) {
      Window.scroll_into_view("talk")
    }
  }

  // The keys answer whether or not the cards show, and Sam's warnings are on the cards.
  task follow_the_answers {
    restart on evening.now, preferences.wants_kicks

    loop {
      await next_draw()

      // After a reload, the browser would otherwise go back to wherever you'd scrolled.
      window.history.scroll_restoration = if is_asking_on_a_laptop() { :manual } else { :auto }
      if is_asking_on_a_laptop() { show_the_answers() }

      // A tablet's window is resized as you scroll, when its toolbar comes and goes.
      if Window.matches_media("(pointer: coarse)") { return }
      await Window.wait_for(["resize"])
    }
  }

  <div class="earlier" role="region" aria-label="Said earlier">
    <div>
      for turn, remarks in evening.transcript[..@latest] key turn {
        for i, remark in remarks key i { <Line remark={remark}/> }
      }
    </div>
  </div>
  <div id="talk" class="talk" tabindex="-1" aria-live="polite">
    if evening.transcript.last() is some(remarks) {
      for i, remark in remarks key (@latest, i) { <Line remark={remark}/> }
    }
  </div>
}

// All of it, since a small window leaves no room for what was said earlier.
pub view Transcript() {
  <div class="transcript">
    if evening.transcript.is_empty() { <p class="aside">"Nothing has been said yet."</p> }
    for turn, remarks in evening.transcript key turn {
      for i, remark in remarks key i { <Line remark={remark}/> }
    }
  </div>
}

view Line(remark: Remark) {
  match remark {
    :aside(words) => <p class="aside">{words}</p>
    :yours(words) => <p class="bubble yours"><b class="sr-only">"You"</b><span>{words}</span></p>
    :question(asker, words) => {
      <p class="bubble question guest-{asker.name}"><b>{asker.title}</b><span>{words}</span></p>
    }
    :accusation(guest, words, evidence) => {
      <p class="bubble accusation">
        <b>{guest.title}</b>
        <span>{words}</span>
        <small>{evidence}</small>
      </p>
    }
  }
}
