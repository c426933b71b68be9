import icons { Icon }

// The button that moves the drive along. It takes the focus as it appears, so it ignores an Enter
// that's still held, and the second half of a double click.
pub view Onward(label: Str, described_by: HtmlName, on.press) {
  <button
    class="primary"
    autofocus
    aria-describedby={described_by}
    on.keydown={if event.repeat { event.prevent_default() }}
    on.click={if event.click_count < 2 { on.press() }}
  >
    {label}
    <Icon name={icons.arrow_right}/>
  </button>
}
