import widgets/toasts
import ./bin_fields { BinFields }
import ./comparison { Comparison }
import ./ruler { Ruler }

view Page() {
  <main class="board light">
    <div class="clip"></div>
    <div class="paper">
      <Masthead/>
      <BinFields/>
      <Comparison/>
      <header class="heading">
        <h2>"When is a slower way worth it?"</h2>
        <p class="note">"Slide along the ruler to try another unit value."</p>
      </header>
      <Ruler/>
    </div>
    <toasts.ToastList/>
  </main>
}

view Masthead() {
  <header class="masthead">
    <div>
      <h1>"How to Count This Bin"</h1>
      <p>"Fill in the bin and weight what matters to you. The lowest score gets the stamp."</p>
    </div>
    <p class="form-number printed">"Annual stock count" <b>"Form SC-3"</b></p>
  </header>
}
