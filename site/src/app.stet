import widgets/tooltips
import ./views/board { Board }

view Page() {
  <div>
    <header class="top">
      <img src="/icon.svg" alt="" width="32" height="32"/>
      <h1>"Test Suite Splitter"</h1>
    </header>
    <main>
      <Board/>
    </main>
    <tooltips.Tooltips delay={100ms}/>
  </div>
}
