// Late, With Wet Shoes: the page, laid out as one sheet of an architect's drawings.
import widgets/tabs
import ./play
import ./rules/sheets { Sheet }
import ./stage { Stage }
import ./title_block { TitleBlock }

view Page() {
  <main class="dark">
    <header>
      <h1>"Late, With Wet Shoes"</h1>
      <tabs.Tabs
        id="sheets"
        aria-label="Sheets"
        items={Sheet.all}
        selected={play.sheet}
        on.select={play.open(value)}
      >
        view label(sheet) { <span class="sr-only">"Sheet "</span> "{sheet.number()}" }
      </tabs.Tabs>
    </header>
    <tabs.Panel id="sheets" class="drawing">
      <Stage/>
      <TitleBlock/>
    </tabs.Panel>
  </main>
}
