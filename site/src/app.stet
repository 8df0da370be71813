// The page: the table, with a panel in each corner.
import widgets/dialog { ConfirmDialog }
import widgets/toasts { ToastList }
import widgets/tooltips { Tooltips }
import ./drawer { Drawer }
import ./gallery { Gallery }
import ./keys
import ./legend { Legend }
import ./motor { Motor }
import ./tabletop { Tabletop }
import ./toolbox { Toolbox }

view Page() {
  <main class="dark" on.keydown={keys.press(event)}>
    <Tabletop/>
    <Gallery/>
    <Motor/>
    <Toolbox/>
    <Legend/>
    <Drawer/>
    <ConfirmDialog/>
    <Tooltips/>
    <ToastList/>
  </main>
}
