// Where the page scrolls to as the dinner goes on.
import browser
import ../evening
import ../preferences

// A laptop's window is at least this large, in CSS pixels. No phone's is, even on its side.
const laptop_width = 1024
const laptop_height = 500

type Destination = answers | latest_exchange | nowhere

fn destination() -> Destination {
  (width, height) = Window.size()
  is_laptop = width >= laptop_width and height >= laptop_height

  // The keys answer whether or not the cards show, and Sam's warnings are on the cards.
  if is_laptop and evening.now.question() is not none { return :answers }

  // After a confession the page stays where it is, to show the planks falling.
  if evening.turn == 0 or evening.now.event is :confessed(_, _) { return :nowhere }
  :latest_exchange
}

// Goes round the conversation and the choices, and draws nothing of its own. The latest exchange is
// scrolled to once for each move, and the answers whenever they may have moved.
pub view FollowTheDinner(children: view()) {
  var followed_turn = 0

  task follow {
    restart on evening.turn, evening.now, preferences.wants_kicks

    is_new_turn = evening.turn != @followed_turn
    @followed_turn = evening.turn
    if is_new_turn and destination() == :latest_exchange { Window.scroll_into_view("talk") }
    loop {
      await next_draw()
      show_any_answers()

      // A tablet's window is resized as you scroll, when its toolbar comes and goes.
      if Window.matches_media("(pointer: coarse)") { return }
      await Window.wait_for(["resize"])
    }
  }

  children()
}

// Puts the cards at the foot of the window, but never so that the question is above its top.
fn show_any_answers() {
  is_wanted = destination() == :answers

  // After a reload, the browser would otherwise go back to wherever you'd scrolled.
  window.history.scroll_restoration = if is_wanted { :manual } else { :auto }
  if not is_wanted { return }
  (document.query_selector("#choices") else return).scroll_into_view(block: :end)
  (document.query_selector(".talk .question") else return).scroll_into_view(block: :nearest)
}

// The closer look gives the focus back to the scaffold as it closes. On a phone, a new question or
// an ending would then be off the screen, so the focus goes on to the conversation.
pub fn follow_a_move_from_the_closer_look() {
  if evening.now.event is :steered or evening.now.stage is :over(_) {
    await next_draw()
    Window.focus("talk")
  }
}
