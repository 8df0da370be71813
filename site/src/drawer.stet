// The dialog that has the shelf, and the buttons for files.
import browser
import icons { Icon }
import storage
import uploads { FileButton }
import widgets/dialog { Dialog }
import widgets/toasts
import ./bench
import ./carving { Carving }
import ./names { Name }
import ./saved { SavedTable }
import ./shelf { Kept }
import ./thumbnail { Thumbnail }
import ./toy { Toy }
import ./words

var is_open = false

type Listing = loading | refused | listed(List<Kept>)

var listing = Listing.loading

pub fn show() {
  @is_open = true
  refresh()
}

action refresh() {
  restart if running

  @listing = if await shelf.list() is some(all) { :listed(all) } else { :refused }
}

fn complain(text: Str) { toasts.show(text, kind: :error, duration: 10s) }

fn download() {
  text = SavedTable.of(bench.toy).text()
  Files.download(Files.from_bytes("{words.title(bench.toy)}.json", "application/json", text))
  bench.mark_kept()
}

// What isn't text is no more a table than an empty file is.
fn read(file: File) -> SavedTable { SavedTable.read(await Files.read_text(file) else "") }

action open(file: File, label: Text) {
  restart if running

  opened = Toy.opened(await read(file)) catch refusal {
    return complain("“{label}” couldn't be opened. {refusal.reason}")
  }

  bench.open(opened)
  @is_open = false
}

action keep(name: Name) {
  skip if running

  change = bench.ledger.latest_change
  keeping = await shelf.keep(name, SavedTable { ..SavedTable.of(bench.toy), name: name.text })
  match keeping {
    :kept => toasts.show("“{name.text}” is on the shelf.", kind: :success)
    :kept_beside_old => complain("“{name.text}” was kept, but the old one couldn't be removed.")
    :declined => return
    :failed => return complain(
      "“{name.text}” couldn't be kept, because the browser's storage is full or refused."
    )
  }

  // The dialog may have been closed meanwhile, and another table set out.
  if bench.ledger.latest_change == change {
    bench.rename(name)
    bench.mark_kept()
  }

  refresh()
}

action delete(kept: Kept) {
  queue if running

  if not await shelf.offer_to_delete(kept) { complain("“{kept.name.text}” couldn't be deleted.") }
  refresh()
}

pub view Drawer() {
  if @is_open {
    <Dialog class="drawer" aria-labelledby="drawer-title" on.close={@is_open = false}>
      <header>
        <h2 id="drawer-title">"The shelf"</h2>
        <button class="ghost icon" aria-label="Close" on.click={@is_open = false}>
          <Icon name={icons.x}/>
        </button>
      </header>
      <KeepForm/>
      <div class="files">
        <button on.click={download()}><Icon name={icons.download}/>"Download"</button>
        <FileButton multiple={false} on.files={for file in value { open(file, Files.name(file)) }}>
          <Icon name={icons.folder_open}/>
          "Open file"
        </FileButton>
      </div>
      <Shelf/>
    </Dialog>
  }
}

view KeepForm() {
  var typed = ""
  var problem = ""

  // A phone's keyboard would cover the shelf.
  var is_touch = Window.matches_media("(pointer: coarse)")

  fn submit() {
    name = Name(@typed) catch bad {
      @problem = bad.reason
      return
    }

    @problem = ""
    keep(name)
  }

  <form on.submit={submit()}>
    <label>
      "Name"
      <input
        autofocus={not @is_touch}
        autocomplete="off"
        aria-describedby="name-problem"
        aria-invalid={not @problem.is_empty()}
        value={edit @typed}
      />
    </label>
    <button class="primary">"Keep"</button>
    <p id="name-problem" class="danger" role="alert">{@problem}</p>
  </form>
}

view Shelf() {
  live other_tabs = storage.watch(shelf.folder, on.outside_change: refresh())

  <div class="shelf" tabindex="-1">
    match @listing {
      :loading => {}
      :refused => <p class="warning">"The browser's storage is refused, so there's no shelf."</p>
      :listed(all) if all.is_empty() => <p class="muted">"Tables that you keep will be here."</p>
      :listed(all) => <ul aria-label="Kept tables">
        for kept in all { <KeptTable kept={kept}/> }
      </ul>
    }
  </div>
}

type Picture = loading | damaged | of(Carving)

view KeptTable(kept: Kept) {
  var picture = Picture.loading

  task draw {
    @picture = Picture.of((await read(kept.file)).carving()) catch _ { :damaged }
  }

  <li>
    <button
      class="plain"
      aria-label="Open {kept.name.text}"
      on.click={open(kept.file, kept.name.text)}
    >
      match @picture {
        :loading => <span class="thumbnail"></span>
        :damaged => <span class="thumbnail danger">"Damaged"</span>
        :of(carved) => <Thumbnail carved={carved}/>
      }
      <span class="name">{kept.name.text}</span>
    </button>
    <button class="ghost icon" aria-label="Delete {kept.name.text}" on.click={delete(kept)}>
      <Icon name={icons.trash_2}/>
    </button>
  </li>
}
