import widgets/toasts
import ./bin_fields { BinFields }
import ./comparison { Comparison }

view Page() {
  <main class="board light">
    <div class="clip"></div>
    <div class="paper">
      <Masthead/>
      <BinFields/>
      <Comparison/>
    </div>
    <toasts.ToastList/>
  </main>
}

view Masthead() {
  <header>
    <div>
      <h1>"How to Count This Bin"</h1>
      <p>"Fill in the bin and weight what matters to you. The lowest score gets the stamp."</p>
    </div>
    <p class="form-number printed">"Annual stock count" <b>"Form SC-3"</b></p>
  </header>
}
