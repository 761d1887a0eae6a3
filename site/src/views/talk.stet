// What has just been said, and the question that's hanging in the air.
import ../evening
import ../script/names { question_about }
import ../script/narration { Remark }

pub view Talk() {
  <div class="talk" aria-live="polite">
    for i, remark in evening.remarks key (evening.turn, i) { <Line remark={remark}/> }
    if evening.now.question() is some(question) {
      <p key={evening.turn} class="bubble question guest-{question.asker.name}">
        <b>{question.asker.title}</b>
        <span>{question_about(question.detail, evening.now.story)}</span>
      </p>
    }
  </div>
}

view Line(remark: Remark) {
  match remark {
    :aside(words) => <p class="aside">{words}</p>
    :yours(words) => <p class="bubble yours"><b class="sr-only">"You"</b><span>{words}</span></p>
    :accusation(guest, words, evidence) => {
      <p class="bubble accusation">
        <b>{guest.title}</b>
        <span>{words}</span>
        <small>{evidence}</small>
      </p>
    }
  }
}
