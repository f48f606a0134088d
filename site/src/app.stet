import widgets/toasts
import widgets/tooltips
import ./clock { Clock }
import ./dragging { Pinchable }
import ./gearbox { Gearbox }
import ./hustings { Hustings }
import ./keys
import ./prompter { Prompter }
import ./reigns { Reigns }
import ./sheet { Sheet }
import ./title_block { TitleBlock }

view Page() {
  <main class="dark" on.keydown={keys.press(event)}>
    <header>
      <h1>"Election " <span><i>"for the"</i> " Sun"</span></h1>
      <p class="muted">
        "The Sun is retiring. Planets vote for whoever keeps them company, and the winner becomes the center of everything."
      </p>
    </header>
    <div class="stage">
      <Clock/>
      <Pinchable><Sheet/></Pinchable>
    </div>
    <Prompter/>
    <div class="desk"><Gearbox/><Hustings/><TitleBlock/></div>
    <Reigns/>
    <tooltips.Tooltips/>
    <toasts.ToastList/>
  </main>
}
