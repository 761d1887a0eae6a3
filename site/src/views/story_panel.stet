// Your story so far, as a scaffold, as a table of who knows what, or as it was told.
import widgets/tabs
import ../evening
import ../rules/dinner { Move }
import ../rules/things { Detail }
import ./beliefs { Beliefs }
import ./inspector { Inspector }
import ./layout
import ./scaffold { Scaffold }
import ./scrolling
import ./talk { Transcript }
import ./viewfinder { Viewfinder }

table Sheet  | title: Str {
  scaffold   | "Scaffold"
  beliefs    | "Who knows what"
  transcript | "Talk"
}

pub view StoryPanel() {
  var sheet = Sheet.scaffold
  var inspected: Detail? = none
  live plan = layout.Layout(evening.now.story, asked: evening.now.question()?.detail)
  live tallness = F64(@plan.height) / F64(layout.width)

  action decide(move: Move?) {
    restart if running

    @inspected = none
    evening.play(move else return)
    await scrolling.follow_a_move_from_the_closer_look()
  }

  <section class="story" style.--tallness={@tallness} aria-label="Your story">
    <header>
      <p class="height"><b>"{evening.now.height()} ft"</b>" of tall tale"</p>
      <tabs.Tabs
        id="sheets"
        aria-label="Views of your story"
        items={Sheet.all}
        selected={@sheet}
        on.select={@sheet = value}
      >
        view label(item) { {item.title} }
      </tabs.Tabs>
    </header>
    if @sheet == :scaffold and evening.now.can_confess(:noise) { <Lifelines/> }
    <tabs.Panel id="sheets" class="sheet sheet-{@sheet.name}">
      match @sheet {
        :scaffold => {
          <Viewfinder key={evening.now.story.lies.is_empty()}>
            <Scaffold on.inspect={@inspected = value}/>
          </Viewfinder>
        }
        :beliefs => <Beliefs/>
        :transcript => <Transcript/>
      }
    </tabs.Panel>
    if @inspected is some(detail) {
      <Inspector detail={detail} on.decide={decide(value)}/>
    }
  </section>
}

view Lifelines() {
  live can_steer = evening.now.open_gaps().any(gap => evening.now.can_steer_to(gap))

  <ul class="lifelines">
    <li class.spent={evening.now.has_confessed}>
      if evening.now.has_confessed {
        "No confession left in this course"
      } else {
        "Pick a plank to confess it"
      }
    </li>
    <li class.spent={not @can_steer}>
      if @can_steer {
        "Pick a gap to change the subject"
      } else if evening.now.has_steered {
        "No change of subject left in this course"
      } else {
        "No subject to change just now"
      }
    </li>
  </ul>
}
