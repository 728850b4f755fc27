import icons { Icon }
import extra/panes { Pane, Panes }
import widgets/dialog
import widgets/toasts
import widgets/tooltips
import ./attention
import ./views/checks { Checks }
import ./views/damage { Damage }
import ./views/desk { Desk }
import ./views/guide { Guide }
import ./views/sequence { Sequence }
import ./views/sky { Sky }
import ./views/stages { Stages }
import ./views/table { SubmissionTable }
import ./views/toolbar { Toolbar }
import ./views/working { Working }

const wide_window = "(min-width: 60rem)"

const layout = [
  Pane { label: "Notebook", size: 400, least: 280 },
  Pane { label: "Results", least: 560 },
]

var is_wide = Window.matches_media(wide_window)

task follow_width {
  loop {
    await Window.wait_for(["resize"])
    @is_wide = Window.matches_media(wide_window)
  }
}

view Page() {
  <div class="app" class.side-by-side={@is_wide}>
    <header class="masthead dark">
      <h1><Icon name={icons.sparkles}/>"Star Notebook Reducer"</h1>
      <p class="tagline">"From " <code>"A 2 V 3 B"</code> " to magnitudes and Julian dates"</p>
      <Toolbar/>
    </header>
    <main>
      if @is_wide {
        <Panes panes={layout}>
          view pane(index) {
            if index == 0 { <Desk/> } else { <Results has_desk={false}/> }
          }
        </Panes>
      } else {
        <Results has_desk={true}/>
      }
    </main>
    if toolbar.is_guide_open { <Guide on.close={toolbar.close_guide()}/> }
    <dialog.ConfirmDialog/>
    <toasts.ToastList/>
    <tooltips.Tooltips/>
  </div>
}

// In a narrow window there's one column, with the notebook between the curve and the long table.
view Results(has_desk: Bool) {
  <div class="results">
    <Damage/>
    <Stages/>
    <Sky/>
    <div class="bench">
      <section class="panel inspector" aria-label="Working" tabindex="-1">
        if attention.point is some(point) { <Working point={point}/> } else { <Checks/> }
      </section>
      if attention.curve is some(curve) {
        <section class="panel comparison-stars" aria-label="Comparison stars">
          <Sequence curve={curve}/>
        </section>
      }
    </div>
    if has_desk { <Desk/> }
    <SubmissionTable/>
  </div>
}
