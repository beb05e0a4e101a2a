import ./board/board { Board }

view Page() {
  <div class="app dark">
    <header><h1>"Statues Know Who's Watching"</h1></header>
    <main>
      <Board/>
    </main>
  </div>
}
