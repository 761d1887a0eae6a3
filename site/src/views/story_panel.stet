import ../evening
import ./scaffold { Scaffold }

pub view StoryPanel() {
  <section class="story" aria-label="Your story">
    <header>
      <p class="height"><b>"{evening.now.height()} ft"</b>" of tall tale"</p>
    </header>
    <div class="drawing"><Scaffold/></div>
  </section>
}
