import widgets/shortcuts
import widgets/toasts
import ./form_panel { FormPanel }
import ./pleats_panel { PleatsPanel }
import ./printing
import ./printout { Printout }
import ./profile_panel { ProfilePanel }
import ./sheet_panel { SheetPanel }
import ./size_fields { SizeFields }
import ./toolbar { Actions, EarlierDesigns, Presets }

view Page() {
  var listener = shortcuts.Listener()

  <div on.keydown={if @listener.press(event, toolbar.commands) is some(id) { toolbar.run(id) }}>
    <div class="app">
      <header class="masthead">
        <hgroup>
          <h1>"Pleats from a Profile"</h1>
          <p>"Bend a line, and get the creases that fold one flat sheet into it."</p>
        </hgroup>
        <Presets/>
        <Actions/>
      </header>
      <EarlierDesigns/>
      <main class="bench">
        <ProfilePanel/>
        <PleatsPanel/>
        <FormPanel/>
        <SizeFields/>
        <SheetPanel/>
      </main>
      <toasts.ToastList/>
    </div>
    <Printout layout={printing.layout}/>
  </div>
}
