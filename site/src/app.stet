// The page: the table, with a panel in each corner.
import ./gallery { Gallery }
import ./legend { Legend }
import ./motor { Motor }
import ./tabletop { Tabletop }
import ./toolbox { Toolbox }

view Page() {
  <main class="dark">
    <Tabletop/>
    <Gallery/>
    <Motor/>
    <Toolbox/>
    <Legend/>
  </main>
}
