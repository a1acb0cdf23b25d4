import site
import widgets/tabs
import widgets/toasts
import ./aisle_rule { AisleRule }
import ./assumptions_sheet { AssumptionsSheet }
import ./bin_fields { BinFields }
import ./bin_finder { BinFinder }
import ./bin_tabs { BinTabs }
import ./comparison { Comparison }
import ./crew_list { CrewList }
import ./paste_dialog { PasteButton }
import ./ruler { Ruler }
import ./slips
import ./state

// The search adds up 64-bit scores, at which JavaScript is slow.
const config = site.Config { wasm: ["site/src/knapsack"] }

// Any button that prints has to get the page ready first.
claim never uses Window.print except [crew_list.print_sheets]

view Page() {
  <main class="board light" on.mount={slips.listen()}>
    <div class="clip"></div>
    <div id="count-sheet" class="paper" tabindex="-1">
      <Masthead/>
      if state.is_unreadable {
        <p class="unreadable" role="alert">
          "Your saved sheets couldn't be read, so these aren't your latest. Changing anything here replaces them."
        </p>
      }
      <BinTabs/>
      <tabs.Panel id="bins" class="open-sheet">
        <BinFields key={state.sheet.id}/>
        <Comparison/>
        <Ruler/>
        <AisleRule/>
      </tabs.Panel>
    </div>
    <AssumptionsSheet/>
    <CrewList/>
    <toasts.ToastList/>
  </main>
}

view Masthead() {
  <header class="masthead">
    <div>
      <h1>"How to Count This Bin"</h1>
      <p>"Fill in the bin and weight what matters to you. The lowest score gets the stamp."</p>
    </div>
    <div class="tools screen-only"><BinFinder/><PasteButton/></div>
    <p class="form-number printed">"Annual stock count" <b>"Form SC-3"</b></p>
  </header>
}
