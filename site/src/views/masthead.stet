import icons { Icon }
import widgets/dialog
import ../evening
import ../preferences
import ../rules/courses { Course }

pub view Masthead(on.help) {
  <header>
    <h1>"It Was the Chair"</h1>
    <Menu/>
    <div class="tools">
      <button
        class="ghost icon"
        aria-label="Start again"
        data-tip="Start again"
        disabled={evening.now.stage == :arriving}
        on.click={await leave_the_table()}
      >
        <Icon name={icons.rotate_ccw}/>
      </button>
      <button
        class="ghost icon"
        aria-label="Sound"
        data-tip="Sound"
        aria-pressed={preferences.wants_sound}
        on.click={preferences.set_sound(not preferences.wants_sound)}
      >
        <Icon name={if preferences.wants_sound { icons.volume_2 } else { icons.volume_x }}/>
      </button>
      <button
        class="ghost icon"
        aria-label="How to play"
        data-tip="How to play"
        on.click={on.help()}
      >
        <Icon name={icons.circle_question_mark}/>
      </button>
    </div>
  </header>
}

fn leave_the_table() {
  is_over = evening.now.stage is :over(_)
  if is_over
      or await dialog.confirm(
        "Climb out of the bathroom window?",
        detail: "This dinner will be lost, and a new one will start.",
        accept: "Climb out",
        decline: "Stay",
      ) {
    evening.start_over()
  }
}

view Menu() {
  live is_dessert = evening.now.stage == :over(:dessert)

  <ol class="courses" aria-label="Courses">
    for course in Course.all {
      <MenuItem title={course.title} is_current={course == evening.now.course and not @is_dessert}/>
    }
    <MenuItem title="Dessert" is_current={@is_dessert}/>
  </ol>
}

view MenuItem(title: Str, is_current: Bool) {
  <li aria-current={if is_current { "step" } else { "false" }}>
    {title}
  </li>
}
