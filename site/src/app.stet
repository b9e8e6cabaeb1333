import uploads
import widgets/toasts
import widgets/tooltips
import ./artwork { Artwork }
import ./autosave
import ./controls { Controls }
import ./drawing { Drawing }
import ./easel { Easel }
import ./hand
import ./help { Help }
import ./keys
import ./opener
import ./pacing
import ./plot { smoothed }
import ./studio
import ./toolbox { Toolbox }
import ./transport { Transport }

// The page moves a point, or puts one into a line, only by way of functions that have the claims.
claim never uses Drawing.move except [Artwork.step]
claim never uses Drawing.insert except [Artwork.step, smoothed]

// It swaps the sheet only by way of the function that ends any gesture first.
claim never uses studio.swap_sheet except [hand.swap_sheet]

view Page() {
  <uploads.DropZone class="page" on.files={opener.open(value)} on.keydown={keys.press(event)}>
    <div class="studio">
      <header>
        <h1>"The Line That Keeps Growing"</h1>
        <p>
          "It lengthens, buckles and fills whatever you draw around it, and never crosses itself."
        </p>
      </header>
      <main>
        <Easel/>
        <Transport/>
      </main>
      <Toolbox/>
      <Controls/>
      if keys.shows_help { <Help/> }
      <toasts.ToastList/>
      <tooltips.Tooltips/>
    </div>
  </uploads.DropZone>
}
