import extra/zoomable { Zoomable }
import widgets/toasts
import widgets/tooltips
import ./clock { Clock }
import ./fingers
import ./gearbox { Gearbox }
import ./hustings { Hustings }
import ./keys
import ./prompter { Prompter }
import ./reigns { Reigns }
import ./sheet { Sheet }
import ./title_block { TitleBlock }

view Page() {
  <main class="dark" on.keydown={keys.press(event)}>
    <header>
      <h1>"Election " <span><i>"for the"</i> " Sun"</span></h1>
      <p class="muted">
        "The Sun is retiring. Planets vote for whoever keeps them company, and the winner becomes the center of everything."
      </p>
    </header>
    <div class="stage">
      <Clock/>
      <Zoomable
        label="The sheet"
        most={4.0}
        fills={true}
        on.pointerdown={fingers.land_to_look(event)}
        on.pointerup={fingers.lift(event)}
        on.pointercancel={fingers.lift(event)}
      >
        <Sheet/>
      </Zoomable>
    </div>
    <Prompter/>
    <div class="desk"><Gearbox/><Hustings/><TitleBlock/></div>
    <Reigns/>
    <tooltips.Tooltips/>
    <toasts.ToastList/>
  </main>
}
