// What the player can do next.
import ../evening
import ../preferences
import ../rules/dinner { Ending }
import ../rules/lies { Lie }
import ../rules/warnings { Warning }
import ../script/endings
import ../script/lists { guest_list }
import ./house_rules { HouseRules }

pub view Choices() {
  live course = evening.now.course

  <div id="choices" tabindex="-1">
    match evening.now.stage {
      :arriving => <Welcome/>
      :asking(_) => <Answers/>
      :clearing => {
        (first, second) = @course.gossips
        <Pause button="Let them talk">
          "The plates are cleared. {first.title} and {second.title} {@course.errand}, and they're bound to compare notes."
        </Pause>
      }
      :returning => {
        next = @course.next()?.name else "dessert"
        <Pause button="Bring on the {next}">"They come back, and smile at you."</Pause>
      }
      :over(ending) => <Farewell ending={ending}/>
    }
  </div>
}

view Welcome() {
  <div class="paper welcome">
    <h2>"Dinner with Sam's parents"</h2>
    if evening.was_dropped {
      <div class="changed" role="status">
        "The game has changed since your last dinner, so that one has been cleared away."
      </div>
    }
    <p>
      "You love Sam. Sam's mother is a magistrate, Sam's father investigates fraud, "
      "Sam's sister has a true crime podcast, and Nan has heard it all before. "
      "All that you have to do is sit down quietly and last until dessert."
    </p>
    <CarryOn label="Sit down"/>
    <HouseRules/>
  </div>
}

view Farewell(ending: Ending) {
  live epilogue = endings.epilogue(ending, evening.now)

  <div class="paper farewell">
    <h2>{@epilogue.headline}</h2>
    for paragraph in @epilogue.paragraphs { <p>{paragraph}</p> }
    <footer>
      <button class="primary" on.click={if event.click_count < 2 { evening.start_over() }}>
        "Come to dinner again"
      </button>
      if evening.tallest > 0 {
        <small>"Your tallest tale to reach dessert: {evening.tallest} ft"</small>
      }
    </footer>
  </div>
}

view Pause(button: Str, children: view()) {
  <div class="paper pause">
    <p>children()</p>
    <CarryOn label={button}/>
  </div>
}

// The next choice appears where the last one was, so the second half of a double click is ignored.
view CarryOn(label: Str) {
  <button class="primary" on.click={if event.click_count < 2 { evening.play(:carry_on) }}>
    {label}
  </button>
}

view Answers() {
  <div class="answers" role="group" aria-label="Your answers">
    for position, lie in evening.now.answers() key position {
      <button
        class="plain answer"
        on.click={if event.click_count < 2 { evening.play(:answer(position)) }}
      >
        <span class="words">{lie.words}</span>
        if preferences.wants_kicks {
          for warning in warnings.about(lie, evening.now) { <Kick warning={warning}/> }
        }
        <Stakes lie={lie}/>
      </button>
    }
  </div>
}

// Sam kicks you under the table when you're about to contradict yourself.
view Kick(warning: Warning) {
  <span class="kick" class.sharp={not warning.listening.is_empty()}>
    "You said you {warning.said.phrase()}. "
    if warning.listening.is_empty() {
      <b>"Keep this from {guest_list(warning.aware)}."</b>
    } else {
      <b>"{guest_list(warning.listening)} will notice."</b>
    }
  </span>
}

view Stakes(lie: Lie) {
  live story = evening.now.story

  <span class="stakes">
    <b>"+{if @story.is_worthless(lie) { 0 } else { lie.feet }} ft"</b>
    if lie.is_send_off and lie.detail.thing is some(thing) {
      cost = evening.now.cost_of_sending_off(thing)
      <span class="loss">"sends {thing.title} off, which would cost {cost} ft"</span>
    } else if lie.mentions is some(thing) {
      if @story.is_gone(thing) {
        <span class="loss">"would add nothing, as {thing.title} is gone"</span>
      } else {
        verb = if @story.things().has(thing) { "props up" } else { "invents" }
        <span class="mention">"{verb} {thing.title}"</span>
      }
    }
  </span>
}
