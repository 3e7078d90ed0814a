// A dot of a pack's color, to go before its name.
import ../roster { PackId }

pub view Swatch(pack: PackId) {
  <span class="swatch" style.background-color="oklch(0.68 0.17 {roster.hue(pack)})"></span>
}
