import widgets/toasts
import ./numbers { Format }

// Sends each number as it's typed. While the text isn't valid, the sheet goes back to the value
// from before the edit, so that rubbing out "2,400" doesn't leave it at 2. If the number
// on show is only provisional, `fallback` is the one to go back to. If a blank is valid,
// `blank` says what it means.
pub view NumberField<T: Owned + Copy + Equal>(
  label: Str,
  number: T,
  format: Format<T>,
  on.enter: T,
  prefix: Str = "",
  suffix: Str = "",
  fallback: T? = none,
  blank: Str = "",
) {
  var typed: Text? = none
  var before_edit = number

  live read = format.read
  live write = format.write
  live in_use: Text = if @write(number).is_empty() { blank } else { @write(number) }

  // What was typed gives way if the number is changed from elsewhere, such as another tab.
  live draft: Text? = if @typed is some(text) and (@read(text) else @before_edit) == number {
    text
  } else {
    none
  }

  live is_invalid = @draft is some(text) and @read(text) is none

  fn type_in(text: Str) {
    if @draft is none { @before_edit = fallback else number }
    @typed = text
    on.enter(@read(text) else @before_edit)
  }

  fn finish() {
    if @is_invalid {
      toasts.show("{label} is still {prefix}{@in_use}. {format.hint}", kind: :warning)
    }

    @typed = none
  }

  // Ctrl+P leaves the focus in the field, and paper has to show the number that's in use.
  task finish_before_printing {
    run while @typed is not none

    await Window.wait_for(["beforeprint"])
    finish()
  }

  <span class="entry">
    if not prefix.is_empty() { <span class="typed">{prefix}</span> }
    <input
      class="typed"
      style.--characters="{@in_use.size}"
      placeholder={blank}
      inputmode="decimal"
      autocomplete="off"
      aria-label={label}
      aria-invalid={@is_invalid}
      value={@draft else @write(number)}
      on.input={type_in(value)}
      on.blur={finish()}
      on.keydown.enter={finish()}
    />
    <small>{suffix}</small>
    if @is_invalid {
      <span class="problem" role="alert">"{format.hint} Still using {prefix}{@in_use}."</span>
    }
  </span>
}
