// A weighted comparison of hops that might stand in for one that has run out.
import widgets/toasts
import widgets/tooltips
import ./book { Book }
import ./cone { Cone }
import ./method { Method }
import ./new_blend { NewBlendDialog }
import ./new_lot { NewLotDialog }
import ./slip { Slip }
import ./state
import ./steady
import ./toolbar { Toolbar }
import ./warnings { Warnings }

view Page() {
  <main style.--steady-gap="{steady.gap}px" style.--steady-scroll="{steady.scrolled}px">
    <header class="masthead">
      <Cone/>
      <hgroup>
        <h1>"Choosing a Stand-In Hop"</h1>
        <p>
          "Being a comparison of the lots on the bench, each at the amount the recipe would really need."
        </p>
      </hgroup>
      <Toolbar/>
    </header>
    if state.is_save_unreadable {
      <p class="alert warning" role="alert">
        "What this browser had saved couldn’t be read, so here is the example instead."
      </p>
    }
    <Book/>
    <div class="foot">
      <Warnings/>
      <Slip/>
    </div>
    <Method/>
    <NewLotDialog/>
    <NewBlendDialog/>
    <toasts.ToastList/>
    <tooltips.Tooltips/>
  </main>
}
