// The frame that the scaffold is zoomed in, which follows the keyboard's focus.
import browser
import extra/zoomable { Zoom, Zoomable }
import ../evening

// Long enough for the planks to slide into their places, or for the scaffold to topple.
const settling_time = 1500ms

pub view Viewfinder(children: view()) {
  var zoom = Zoom()

  // A bay that's pressed has the focus too, but mustn't slide out from under the pointer.
  fn keyboard_focus() -> browser.Element? { document.query_selector(".bay:focus-visible") }

  fn center_the_focus() {
    if @zoom.scale == 1.0 { return }
    bay = (keyboard_focus() else return).get_bounding_client_rect()
    picture = (document.query_selector(".scaffold") else return).get_bounding_client_rect()
    @zoom = Zoom(
      @zoom.scale,
      (bay.x + bay.width / 2.0 - picture.x) / picture.width,
      (bay.y + bay.height / 2.0 - picture.y) / picture.height,
    )
  }

  // On a phone, the middle of the frame may itself be off the screen.
  action show_the_focus() {
    restart if running

    if @zoom.scale == 1.0 { return }
    center_the_focus()
    await next_draw()
    (keyboard_focus() else return).scroll_into_view(block: :nearest)
  }

  task follow_the_building_work {
    restart on evening.turn

    await sleep(settling_time)
    center_the_focus()
  }

  <Zoomable
    label="The scaffold"
    zoom={edit @zoom}
    fills={true}
    most={3.0}
    on.focusin={show_the_focus()}
  >
    children()
  </Zoomable>
}
