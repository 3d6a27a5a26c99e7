import widgets/tooltips
import ./views/board { Board }
import ./views/replays { Replays }
import ./views/savings { Savings }
import ./views/summary { Summary }

view Page() {
  <div>
    <header class="top">
      <img src="/icon.svg" alt="" width="32" height="32"/>
      <h1>"Test Suite Splitter"</h1>
    </header>
    <main>
      <Summary/>
      <div class="results"><Board/><Replays/></div>
      <Savings/>
    </main>
    <tooltips.Tooltips delay={100ms}/>
  </div>
}
