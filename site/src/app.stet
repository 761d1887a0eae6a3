import icons { Icon }
import ./evening
import ./preferences
import ./rules/courses { Course }
import ./views/choices { Choices }
import ./views/room { Room }
import ./views/story_panel { StoryPanel }
import ./views/talk { Talk }

view Page() {
  <div class="dark app">
    <header>
      <h1>"It Was the Chair"</h1>
      <Menu/>
      <div class="tools">
        <button
          class="ghost icon"
          aria-label="Sound"
          aria-pressed={preferences.wants_sound}
          on.click={preferences.set_sound(not preferences.wants_sound)}
        >
          <Icon name={if preferences.wants_sound { icons.volume_2 } else { icons.volume_x }}/>
        </button>
      </div>
    </header>
    <main>
      <section class="room" aria-label="The dining room">
        <Room/>
        <Talk/>
        <Choices/>
      </section>
      <StoryPanel/>
    </main>
  </div>
}

view Menu() {
  live is_dessert = evening.now.stage == :over(:dessert)

  <ol class="courses" aria-label="Courses">
    for course in Course.all {
      <MenuItem title={course.title} is_current={course == evening.now.course and not @is_dessert}/>
    }
    <MenuItem title="Dessert" is_current={@is_dessert}/>
  </ol>
}

view MenuItem(title: Str, is_current: Bool) {
  <li aria-current={if is_current { "step" } else { "false" }}>
    {title}
  </li>
}
