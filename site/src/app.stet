import ./board { Board }
import ./catalog { RoostId }
import ./game { Game }
import ./sky { Sky }

view Page() {
  <Sky/>
  <main style.height="100dvh"><Board game={Game(RoostId.numbered(:bough, 1).puzzle())}/></main>
}
