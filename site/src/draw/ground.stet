// How the ground looks: drifts of snow, lit from the north-west.
import shading { Rgb, Vec2, noise, saturate, smoothstep, vec2 }
import ./colors
import ./lens { Lens }

fn drift_height(at: Vec2) -> F32 {
  // The wind has drawn the drifts out along one direction.
  along_wind = vec2(at.x * 0.6 + at.y * 0.25, at.y - at.x * 0.35)
  noise(along_wind * 0.035) * 5 + noise(along_wind * 0.13) + noise(along_wind * 0.55) * 0.14
}

pub fn color_at(at: Vec2, lens: Lens) -> Rgb {
  slope = drift_height(at) - drift_height(at + vec2(0.5, 0.5))
  grain = (noise(at * 9) - 0.5) * smoothstep(0.15, 0.04, lens.pixel)
  colors.snow.mix(colors.shadow, saturate(0.08 + slope * 0.8 + grain * 0.05))
}
