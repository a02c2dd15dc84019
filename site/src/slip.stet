// The verdict, on a slip of paper that stays in sight as the book scrolls.
import ./blank { focus_at_once }
import ./state

pub view Slip() {
  <section class="slip" aria-label="The verdict">
    <div role="status">
      <p class="headline">{state.outcome.headline}</p>
      if state.outcome.caveat is some(caveat) { <p class="caveat">{caveat}</p> }
      <p class="sentence">{state.outcome.sentence}</p>
    </div>
    if state.outcome.suggestion is some(changed) {
      // It only follows a suggestion that was there to be read. So it ignores the second half of a
      // double click, and doesn't finish an entry by taking the focus until it has been clicked.
      <button
        id="try-it"
        class="primary"
        on.mousedown.prevent={}
        on.click={
          as_read = copy changed
          focus_at_once("try-it")
          await next_draw()
          if event.click_count <= 1 { state.set_weights(as_read) }
        }
      >
        "Try it"
      </button>
    }
  </section>
}
