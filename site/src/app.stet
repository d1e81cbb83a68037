import widgets/tooltips { Tooltips }
import ./copier { BrowserCopier, Copier }
import ./keys
import ./views/caption { Caption }
import ./views/charts { Charts }
import ./views/controls { Controls }
import ./views/dial { Dial }
import ./views/gains { Gains }
import ./views/guide { Guide }
import ./views/machine { Machine }
import ./views/paper { Paper }
import ./views/setup { Setup }
import ./views/working { Working }

with Copier = BrowserCopier {}

view Page() {
  <main class="dark" on.keydown={keys.hear(event)}>
    <header>
      <h1>"Cranking a Difference Engine"</h1>
      <p>"It can only add, and yet it prints a mathematical table."</p>
    </header>
    <Setup/>
    <div class="bench">
      <section class="drive" aria-label="Drive"><Dial/><Controls/><Caption/></section>
      <section class="works" aria-label="Engine"><Machine/></section>
      <Paper/>
    </div>
    <div class="notes"><Gains/><Charts/><Working/><Guide/></div>
    <Tooltips/>
  </main>
}
