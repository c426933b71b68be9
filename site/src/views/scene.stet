// The landscape, and the road sign that stands in it.

pub view Scene(children: view()) {
  <div class="scene">
    <svg class="hills" viewBox="0 0 800 200" preserveAspectRatio="none" aria-hidden="true">
      <path class="far" d="M0 70 Q110 0 240 55 T500 45 T800 20 V200 H0Z"/>
      <path class="near" d="M0 95 Q150 140 330 100 T620 90 T800 75 V200 H0Z"/>
    </svg>
    children()
  </div>
}

pub view Sign(story: Str, headline: Str) {
  <div class="sign">
    <p class="story"><Figures text={story}/></p>
    <h2>{headline}</h2>
  </div>
}

view Figures(text: Str) {
  for index, (words, is_figure) in runs(text) key index {
    if is_figure { <b>{words}</b> } else { {words} }
  }
}

// Splits a story so that each number stands with its unit, which is always the next word.
fn runs(text: Str) -> List<(Text, Bool)> {
  var found = List<(Text, Bool)>(), run = "", is_figure = false
  for word in text.words() {
    if is_figure {
      unit = word.trim_end_chars(punctuation)
      found.push(("{run} {unit}", true))
      (run, is_figure) = ("{word.trim_prefix(unit)} ", false)
    } else if word.bytes.any(byte => byte.is_digit()) {
      found.push((run, false))
      (run, is_figure) = (copy word, true)
    } else {
      run.add("{word} ")
    }
  }

  found + [(run, is_figure)]
}

const punctuation = ascii_set(".,")
