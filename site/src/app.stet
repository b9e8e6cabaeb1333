import widgets/toasts
import widgets/tooltips
import ./autosave
import ./controls { Controls }
import ./easel { Easel }
import ./help { Help }
import ./keys
import ./pacing
import ./toolbox { Toolbox }
import ./transport { Transport }

view Page() {
  <div class="studio" on.keydown={keys.press(event)}>
    <header>
      <h1>"The Line That Keeps Growing"</h1>
      <p>
        "It lengthens, buckles and fills whatever you draw around it, and never crosses itself."
      </p>
    </header>
    <main>
      <Easel/>
      <Transport/>
    </main>
    <Toolbox/>
    <Controls/>
    if keys.shows_help { <Help/> }
    <toasts.ToastList/>
    <tooltips.Tooltips/>
  </div>
}
