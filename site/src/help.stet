import widgets/dialog
import widgets/shortcuts
import ./keys

pub view Help() {
  <dialog.Dialog class="help" aria-label="How it grows" on.close={keys.show_help(false)}>
    <h2>"How it grows"</h2>
    <p>
      "New length is put in all along the line, while stretches that are near each other push apart. "
      "With nowhere else to go, the line buckles, much as a brain or a lettuce leaf does."
    </p>
    <ul>
      <li>"A step that would cross a line or a wall, or press up against one, is rejected."</li>
      <li>"Growth never changes the number of lines, or opens a ring."</li>
      <li>
        "Crowded stretches stop, and those with room carry on. The sheet's edge counts as a wall."
      </li>
      <li>
        "Yellow marks what's being fed, and blue what's fixed. Neither shows in the SVG or the PNG."
      </li>
      <li>
        <strong>"Open"</strong>
        " takes an SVG or a sheet file, and so does dropping one on the page. An SVG's closed "
        "shapes become walls and its open paths become lines, and each empty parcel gets a line. "
        "Convert any text to paths first."
      </li>
      <li>
        <strong>"Save sheet"</strong>
        " keeps the whole sheet and its look in a file, which Open brings back just as it was."
      </li>
      <li>"To draw without a mouse, Tab to the sheet, and use the arrows and Space."</li>
    </ul>
    <shortcuts.Sheet commands={keys.commands}/>
    <footer><button class="primary" on.click={keys.show_help(false)}>"Close"</button></footer>
  </dialog.Dialog>
}
