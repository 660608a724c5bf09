// Late, With Wet Shoes: the page, laid out as one sheet of an architect's drawings.
import widgets/tabs
import ./play
import ./rules/sheets { Sheet }
import ./stage { Stage }
import ./title_block { TitleBlock }
import ./toolbar { Toolbar }
import ./verdict { Verdict }

view Page() {
  <main class="dark" on.keydown={toolbar.press(event)}>
    <header>
      <h1>"Late, With Wet Shoes"</h1>
      <tabs.Tabs
        id="sheets"
        aria-label="Sheets"
        items={Sheet.all}
        selected={play.sheet}
        on.select={play.open(value)}
      >
        view label(sheet) { <span class="sr-only">"Sheet "</span> "{sheet.number()}" }
      </tabs.Tabs>
      <Toolbar/>
    </header>
    <tabs.Panel id="sheets" class="drawing">
      <div class="board">
        <Stage/>
        if play.verdict is some(outcome) { <Verdict outcome={outcome}/> }
      </div>
      <TitleBlock/>
    </tabs.Panel>
  </main>
}
