// The page: a roost against the sky, with its controls beside it.
import ./board { Board }
import ./panel { Panel }
import ./sky { Sky }

view Page() {
  <div class="page">
    <Sky/>
    <header>
      <h1>"Room to Spread Their Wings"</h1>
    </header>
    <main>
      <div class="stage"><Board/></div>
      <Panel/>
    </main>
  </div>
}
