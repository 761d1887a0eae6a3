// A closer look at one bay of the scaffold: a lie to confess, or a gap to steer the talk toward.
import widgets/dialog
import ../evening
import ../rules/dinner { Move }
import ../rules/guests { Guest }
import ../rules/lies { Lie }
import ../rules/things { Detail }
import ../script/lists { guest_list, in_a_list, quoted }
import ../script/names { question_about }
import ../script/narration { words_of }

pub view Inspector(detail: Detail, on.decide: Move?) {
  <dialog.Dialog class="light paper" aria-label="A closer look" on.close={on.decide(none)}>
    if evening.now.story.lie_about(detail) is some(lie) {
      <AboutLie lie={lie} on.decide={on.decide(value)}/>
    } else if evening.now.story.has_gap(detail) or evening.now.question()?.detail == detail {
      <AboutGap detail={detail} on.decide={on.decide(value)}/>
    } else if detail.thing is some(thing) and evening.now.story.is_gone(thing) {
      <h2 tabindex="-1" autofocus>"A closed gap"</h2>
      <p>
        "Nobody will ask about this while {thing.title} is gone, and you can't change the subject to it."
      </p>
      <footer><button on.click={on.decide(none)}>"Leave it"</button></footer>
    } else {
      <h2 tabindex="-1" autofocus>"No longer in your story"</h2>
      <p>"The dinner has moved on in another tab."</p>
      <footer><button on.click={on.decide(none)}>"Leave it"</button></footer>
    }
  </dialog.Dialog>
}

view AboutLie(lie: Lie, on.decide: Move?) {
  live clashes = evening.now.story.lies.filter(other => evening.now.hearsay.clash(other, lie))
  live dependents = evening.now.story.dependents(lie.detail)

  <h2 tabindex="-1" autofocus>{lie.label}</h2>
  <p>"“{lie.words}”"</p>
  <dl>
    <dt>"Worth"</dt>
    <dd>{worth(lie)}</dd>
    <dt>"Known to"</dt>
    <dd>{in_a_list(Guest.all.filter_map(guest => knower(guest, lie)))}</dd>
    <dt>"Clashes with"</dt>
    <dd>
      if @clashes.is_empty() { "nothing" } else { "{quoted(@clashes)}" }
    </dd>
    <dt>"Would bring down"</dt>
    <dd>
      if @dependents.is_empty() { "no other lie" } else { "{quoted(@dependents)}" }
    </dd>
  </dl>
  <Offer
    label={if lie.detail == :noise { "Admit that it was the chair" } else { "Confess it" }}
    is_allowed={evening.now.can_confess(lie.detail)}
    on.answer={on.decide(if value { :confess(lie.detail) } else { none })}
  >
    if lie.detail == :noise {
      "Everything rests on this one, so confessing it ends the dinner."
    } else if evening.now.has_confessed {
      "You've already confessed during this course."
    } else {
      "You can confess one lie in each course."
    }
  </Offer>
}

fn worth(lie: Lie) -> Text {
  is_cracked = evening.now.hearsay.is_cracked(lie)
  gone = evening.now.story.gone_from(lie).map(thing => "{thing.title}")
  if gone.is_empty() {
    if is_cracked {
      return "nothing while it's cracked, and {lie.feet} ft if mended"
    }

    return "{lie.feet} ft"
  }

  if lie.is_send_off {
    return "nothing, and confessing it brings {in_a_list(gone)} back"
  }

  reasons = (if is_cracked { ["it's cracked"] } else { [] }) + gone.map(it => "{it} is gone")
  "nothing while {reasons.join(" or ")}, and otherwise {lie.feet} ft"
}

fn knower(guest: Guest, lie: Lie) -> Text? {
  match try evening.now.hearsay.source(guest, lie) {
    :heard => "{guest.title}"
    :told_by(teller) => "{guest.title} (from {teller.title})"
  }
}

// The very words of the guest who is asking about this gap, or who would if you changed the
// subject.
fn quote(detail: Detail) -> Text {
  now = evening.now
  asked = if now.question()?.detail == detail {
    now.question()
  } else {
    now.question_if_steered_to(detail)
  }

  question = asked else return question_about(detail, now.story.lies)
  words_of(question, now.hearsay)
}

view AboutGap(detail: Detail, on.decide: Move?) {
  <h2 tabindex="-1" autofocus>"A gap in your story"</h2>
  <p>"“{quote(detail)}”"</p>
  if evening.now.question_if_steered_to(detail) is some(question) {
    <dl>
      <dt>"Would ask"</dt>
      <dd>{question.asker.title}</dd>
      <dt>"Would hear"</dt>
      <dd>{guest_list(question.listeners)}</dd>
    </dl>
  }
  <Offer
    label="Change the subject to this"
    is_allowed={evening.now.can_steer_to(detail)}
    on.answer={on.decide(if value { :steer(detail) } else { none })}
  >
    if evening.now.question() is none {
      "Nobody is asking you anything just now."
    } else if evening.now.question()?.detail == detail {
      "This is what you're being asked right now."
    } else if not evening.now.open_gaps().has(detail) {
      "You've confessed every answer that you had for this."
    } else if evening.now.is_asking_after() {
      "You can't change the subject while a guest is asking after one of your inventions."
    } else if evening.now.has_steered {
      "You've already changed the subject during this course."
    } else {
      "Once in each course, you can answer this in place of what you were asked."
    }
  </Offer>
}

view Offer(label: Str, is_allowed: Bool, children: view(), on.answer: Bool) {
  live is_over = evening.now.stage is :over(_)

  if not @is_over { <small>children()</small> }
  <footer>
    <button on.click={on.answer(false)}>"Leave it"</button>
    if not @is_over {
      // The dialog may open under the pointer, halfway through a double click.
      <button
        class="primary"
        disabled={not is_allowed}
        on.click={if event.click_count < 2 { on.answer(true) }}
      >
        {label}
      </button>
    }
  </footer>
}
