// The sky, and the road sign that stands against it.
import ../rules/paths { Path }
import ./path_plan { PathPlan }

pub view Scene(children: view()) {
  <div class="scene">children()</div>
}

pub view Sign(story: Str, headline: Str, path: Path? = none, ...div) {
  <div class="sign" ...>
    <p class="story"><Figures text={story}/></p>
    if path is some(drawn) { <PathPlan path={drawn}/> }
    <h2>{headline}</h2>
  </div>
}

view Figures(text: Str) {
  for index, (words, is_figure) in runs(text) key index {
    if is_figure { <b>{words}</b> } else { {words} }
  }
}

// Splits a story so that each number stands with its unit, which is always the next word.
fn runs(text: Str) -> List<(Text, Bool)> {
  var found = List<(Text, Bool)>(), run = "", is_figure = false
  for word in text.words() {
    if is_figure {
      unit = word.trim_end_chars(punctuation)
      found.push(("{run} {unit}", true))
      (run, is_figure) = ("{word.trim_prefix(unit)} ", false)
    } else if word.bytes.any(byte => byte.is_digit()) {
      found.push((run, false))
      (run, is_figure) = (copy word, true)
    } else {
      run.add("{word} ")
    }
  }

  found + [(run, is_figure)]
}

const punctuation = ascii_set(".,")
