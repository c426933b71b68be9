import icons { Icon }
import site
import widgets/tabs
import ./kept_rig
import ./session
import ./views/compare { Compare }
import ./views/crib_sheet { CribSheet }
import ./views/drill { Drill }
import ./views/your_rig { YourRig }

const config = site.Config { base: "./" }

// Only session's four save the drive. Another way to change it needs an Event in
// rules/detours.stet.
claim never uses Storage.set except [
  session.note_hop,
  session.record,
  session.go_on,
  session.practice,
  kept_rig.keep,
]

table Screen | title: Str {
  drill      | "Drill"
  rig        | "Your rig"
  compare    | "Compare readings"
  crib_sheet | "Crib sheet"
}

var screen = Screen.drill

view Page() {
  <div class="page">
    <header class="masthead">
      <h1><Icon name={icons.radio_tower}/>"Decibels at the Roadside"</h1>
      <p class="muted wide-only">"Three decibels is about double, and ten is tenfold."</p>
      <tabs.Tabs
        id="screens"
        aria-label="Screens"
        items={Screen.all}
        selected={@screen}
        on.select={@screen = value}
      >
        view label(tab) { {tab.title} }
      </tabs.Tabs>
    </header>
    <main>
      <tabs.Panel id="screens">
        // The drill is only hidden, so that a half-made answer outlasts a look at another screen.
        <div hidden={@screen != :drill}><Drill/></div>
        if @screen == :rig { <YourRig/> }
        if @screen == :compare { <Compare/> }
        if @screen == :crib_sheet { <CribSheet/> }
      </tabs.Panel>
    </main>
  </div>
}
