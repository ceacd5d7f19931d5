import site
import widgets/toasts
import ./rules/pair { Species }
import ./views/field_guide { FieldGuide, Score }
import ./views/history { History }
import ./views/key_form { KeyForm }
import ./views/panel { Panel }
import ./views/pointer_guard
import ./views/queue_strip { QueueStrip }
import ./views/session_buttons { SessionButtons }
import ./views/start_form { StartForm }

// The same release works at the top of a site, or in any folder.
const config = site.Config { base: "./" }

view Page() {
  <main class="lab" class.guarded={pointer_guard.is_up(:page)}>
    <header class="masthead">
      <hgroup>
        <h1>"Balancing Search Trees"</h1>
        <p>"The same keys go into two trees. Before each repair, predict which node will rise."</p>
      </hgroup>
      <Score/>
      <SessionButtons/>
    </header>
    <div class="toolbar"><KeyForm/><QueueStrip/></div>
    <div class="panels">
      for species in Species.all { <Panel species={species}/> }
    </div>
    <History/>
    <FieldGuide/>
  </main>
  <StartForm/>
  <toasts.ToastList/>
}
