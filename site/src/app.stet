// The page: the table, with a panel in each corner.
import widgets/dialog { ConfirmDialog }
import widgets/toasts { ToastList }
import widgets/tooltips { Tooltips }
import ./drawer { Drawer }
import ./gallery { Gallery }
import ./keys
import ./legend { Legend }
import ./motor { Motor }
import ./shelf
import ./shield { Shielded }
import ./tabletop { Tabletop }
import ./toolbox { Toolbox }

// A kept table is only removed once the person has agreed, and nothing else writes to the shelf.
claim before shelf.remove(_) { dialog.confirm returned true }
claim never uses Storage.set_file except [shelf.add, shelf.remove]

// One that's being replaced only goes once the new one is stored.
claim before shelf.remove(_) {
  shelf.agrees_to_delete returned true
    or (shelf.agrees_to_replace returned true and Storage.set_file returned true)
}

view Page() {
  <main class="dark" on.keydown={keys.press(event)}>
    <Tabletop/>
    <Gallery/>
    <Motor/>
    <Toolbox/>
    <Legend/>
    <Shielded>
      <Drawer/>
      <ConfirmDialog/>
      <ToastList/>
    </Shielded>
    <Tooltips/>
  </main>
}
