import widgets/tooltips
import ./act_screen { ActScreen }

view Page() {
  <div class="app dark">
    <ActScreen index={0}/>
    <tooltips.Tooltips/>
  </div>
}
