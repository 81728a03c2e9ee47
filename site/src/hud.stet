// The words and signs that are laid over a climb.
import ./arrow { ArrowToWater }
import ./header { Header }
import ./hints { Hints }

pub view Hud() {
  <div class="hud">
    <Header/>
    <Hints/>
  </div>
  <ArrowToWater/>
}
