import ./board/board { Board }
import ./panel/panel { Panel }

view Page() {
  <div class="app dark">
    <header><h1>"Statues Know Who's Watching"</h1></header>
    <main>
      <Board/>
      <Panel/>
    </main>
  </div>
}
