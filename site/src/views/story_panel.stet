import ../evening
import ../rules/things { Detail }
import ./inspector { Inspector }
import ./scaffold { Scaffold }

pub view StoryPanel() {
  var inspected: Detail? = none

  <section class="story" aria-label="Your story">
    <header>
      <p class="height"><b>"{evening.now.height()} ft"</b>" of tall tale"</p>
    </header>
    <div class="drawing"><Scaffold on.inspect={@inspected = value}/></div>
    if @inspected is some(detail) {
      <Inspector detail={detail} on.close={@inspected = none}/>
    }
  </section>
}
