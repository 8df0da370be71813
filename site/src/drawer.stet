// The dialog that has the shelf, and the buttons for files.
import browser
import icons { Icon }
import uploads { FileButton }
import widgets/dialog { Dialog }
import widgets/toasts
import ./bench
import ./saved { SavedTable }
import ./toy { Toy }

var is_open = false

pub fn show() { @is_open = true }

fn complain(text: Str) { toasts.show(text, kind: :error, duration: 10s) }

fn download() {
  text = SavedTable.of(bench.toy).text()
  Files.download(Files.from_bytes("{bench.toy.title()}.json", "application/json", text))
}

action open(file: File, label: Text) {
  restart if running

  // What isn't text is no more a table than an empty file is.
  text = await Files.read_text(file) else ""
  opened = Toy.opened(SavedTable.read(text)) catch refusal {
    return complain("“{label}” couldn't be opened. {refusal.reason}")
  }

  bench.open(opened)
  @is_open = false
}

pub view Drawer() {
  if @is_open {
    <Dialog class="drawer" aria-labelledby="drawer-title" on.close={@is_open = false}>
      <header>
        <h2 id="drawer-title">"The shelf"</h2>
        <button class="ghost icon" aria-label="Close" on.click={@is_open = false}>
          <Icon name={icons.x}/>
        </button>
      </header>
      <div class="files">
        <button on.click={download()}><Icon name={icons.download}/>"Download"</button>
        <FileButton multiple={false} on.files={for file in value { open(file, Files.name(file)) }}>
          <Icon name={icons.folder_open}/>
          "Open file"
        </FileButton>
      </div>
    </Dialog>
  }
}
