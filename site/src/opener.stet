// Opens a file that was chosen or dropped, and says how that went.
import icons { Icon }
import uploads
import widgets/toasts
import ./downloads
import ./hand
import ./opening
import ./refusal { Refusal }
import ./studio

// There's only one sheet, so of several files this opens the first.
pub action open(files: List<File>) {
  queue if running

  file = files.first() else return
  await replace_sheet(file) catch Refusal(refusal) {
    toasts.show("{Files.name(file)} wasn't opened. {refusal.reason}", kind: :error, duration: 10s)
  }
}

fn replace_sheet(file: File) {
  opening.check_size(await bytes_of(Files.slice(file, 0, 100)), Files.size(file))
  bytes = await bytes_of(file)
  match take opening.open(bytes, studio.new_seed()) {
    :sheet(sheet, look) => hand.open(sheet, look)
  }
}

fn bytes_of(file: File) -> List<u8> { await Files.read_bytes(file) else fail Refusal.unreadable }

pub view FileButtons() {
  <div class="saves">
    <uploads.FileButton
      accept=".svg,.json"
      multiple={false}
      data-tip="An SVG of your own shapes, or a sheet that you saved"
      on.files={open(value)}
    >
      <Icon name={icons.folder_open}/>
      "Open"
    </uploads.FileButton>
    <button
      data-tip="The whole sheet as a file, to open and carry on with later"
      disabled={studio.is_blank}
      on.click={downloads.save_sheet()}
    >
      <Icon name={icons.save}/>
      "Save sheet"
    </button>
  </div>
}
