// Opens a file that was chosen or dropped, and says how that went.
import icons { Icon }
import uploads
import widgets/toasts
import ./downloads
import ./hand
import ./opening { NothingTaken }
import ./refusal { Refusal }
import ./report { Report }
import ./sheet_file
import ./studio

// What became of the last file that was opened, if that was an SVG.
var report: Report? = none

// There's only one sheet, so of several files this opens the first.
pub action open(files: List<File>) {
  queue if running

  file = files.first() else return
  await replace_sheet(file) catch refusal {
    reason = match refusal {
      Refusal(plain) => plain.reason.text()
      NothingTaken(empty) =>
        "It has no outline that can be taken. {empty.report.remarks().join(" ")}"
    }

    toasts.show("{Files.name(file)} wasn't opened. {reason}", kind: :error, duration: 10s)
  }
}

fn replace_sheet(file: File) {
  start = await bytes_of(Files.slice(file, 0, sheet_file.start_size))
  opening.check_size(start, Files.size(file))
  bytes = await bytes_of(file)
  opened = opening.open(bytes, studio.new_seed(), studio.artwork.garden.reach)
  @report = if opened is :shapes(_, counts) { counts } else { none }
  hand.swap_sheet(:file(opened))
}

fn bytes_of(file: File) -> List<u8> { await Files.read_bytes(file) else fail Refusal.unreadable }

pub view FileButtons() {
  <div class="saves">
    <uploads.FileButton
      accept=".svg,.json"
      multiple={false}
      data-tip="An SVG of your own shapes, or a sheet that you saved"
      on.files={open(value)}
    >
      <Icon name={icons.folder_open}/>
      "Open"
    </uploads.FileButton>
    <button
      data-tip="The whole sheet as a file, to open and carry on with later"
      disabled={studio.is_blank}
      on.click={downloads.save_sheet()}
    >
      <Icon name={icons.save}/>
      "Save sheet"
    </button>
  </div>
}

pub view ReportNotice() {
  <div id="report" role="status">
    if @report is some(counts) {
      <div class="alert">
        <div>
          <p><strong>{counts.headline()}</strong></p>
          for remark in counts.remarks() { <p>{remark}</p> }
        </div>
        <button
          class="ghost icon small"
          aria-label="Dismiss"
          data-tip="Dismiss"
          on.click={@report = none}
        >
          <Icon name={icons.x}/>
        </button>
      </div>
    }
  </div>
}
