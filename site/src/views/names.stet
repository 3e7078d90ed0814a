// Each pack's name is written under its den. An old map has them where they were, by daylight.
import ../lookback
import ../roster
import ../session
import ../viewpoint

pub view Names() {
  dens = lookback.map?.dens else session.report.dens
  is_night = session.is_night and not lookback.is_open
  lightness = if is_night { 0.88 } else { 0.36 }

  <div class="names" class.night={is_night} aria-hidden="true">
    for pack, den in dens key pack {
      (x, y) = viewpoint.camera.pixel_of(den)
      <span style.translate="{x}px {y}px" style.color="oklch({lightness} 0.1 {roster.hue(pack)})">
        {roster.name(pack)}
      </span>
    }
  </div>
}
