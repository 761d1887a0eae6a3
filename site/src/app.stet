import widgets/dialog
import widgets/shortcuts { Command }
import widgets/tooltips
import ./evening
import ./rules/dinner { Move }
import ./views/choices { Choices }
import ./views/house_rules { HouseRules }
import ./views/masthead { Masthead }
import ./views/room { Room }
import ./views/scrolling { FollowTheDinner }
import ./views/story_panel { StoryPanel }
import ./views/talk { Talk }

const commands: List<Command<Move>> = [
  Command { id: :answer(0), label: "First answer", keys: "1" },
  Command { id: :answer(1), label: "Second answer", keys: "2" },
  Command { id: :answer(2), label: "Third answer", keys: "3" },
  Command { id: :answer(3), label: "Fourth excuse", keys: "4" },
  Command { id: :carry_on, label: "Carry on with dinner", keys: "c" },
]

view Page() {
  var listener = shortcuts.Listener()
  var shows_help = false

  fn press(key: KeyEvent) {
    if key.repeat { return }
    if @listener.press(key, commands) is some(move) { evening.play(move) }
  }

  <div class="dark app" on.keydown={press(event)}>
    <Masthead on.help={@shows_help = true}/>
    <main>
      <section class="room" aria-label="The dining room">
        <Room/>
        <FollowTheDinner>
          <Talk/>
          <Choices/>
        </FollowTheDinner>
      </section>
      <StoryPanel/>
    </main>
    if @shows_help { <Help on.close={@shows_help = false}/> }
    <dialog.ConfirmDialog/>
    <tooltips.Tooltips/>
  </div>
}

view Help(on.close) {
  <dialog.Dialog class="light paper" aria-label="The rules" on.close={on.close()}>
    <h2 tabindex="-1" autofocus>"How to last until dessert"</h2>
    <HouseRules/>
    <small>
      "Sam kicks you before you contradict yourself. Turn the kicks off to play from memory."
    </small>
    <shortcuts.Sheet commands={commands}/>
    <button class="primary" on.click={on.close()}>"Back to the table"</button>
  </dialog.Dialog>
}
