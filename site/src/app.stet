import widgets/toasts
import widgets/tooltips
import ./autosave
import ./controls { Controls }
import ./easel { Easel }
import ./hand
import ./pacing
import ./toolbox { Toolbox }
import ./transport { Transport }

view Page() {
  <div class="studio" on.keydown.escape={hand.cancel()}>
    <header>
      <h1>"The Line That Keeps Growing"</h1>
      <p>
        "It lengthens, buckles and fills whatever you draw around it, and never crosses itself."
      </p>
    </header>
    <main>
      <Easel/>
      <Transport/>
    </main>
    <Toolbox/>
    <Controls/>
    <toasts.ToastList/>
    <tooltips.Tooltips/>
  </div>
}
