// Each area has its own icon and color, wherever a check is shown. So do updates.
import icons { Icon }
import ../../share/scenario { Area }

pub view AreaIcon(area: Area) {
  <span class="area-icon area-{area.name}"><Icon name={drawing(area)}/></span>
}

pub view UpdateIcon() {
  <span class="area-icon update-icon"><Icon name={icons.radio_tower}/></span>
}

table drawing(area: Area) -> icons.Drawing {
  :website => icons.globe
  :feed    => icons.file_input
  :servers => icons.server
  :network => icons.network
  :people  => icons.phone
}
