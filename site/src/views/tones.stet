// The colors that tell setups apart, which style.css defines.

const tone_count = 7

// The class for a setup at this position, or for a test that needs none.
pub fn tone(setup: Int?) -> HtmlName {
  position = setup else return "tone-plain"
  "tone-{position % tone_count}"
}
