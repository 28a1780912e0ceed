// A moving cross-section of the station.
//
// The top row has the discharge pipe, and the bottom two have the floor and the pumps' names. The
// rows in between are the pit, each as wide as the square root of its area there.
import extra/tui { Frame, Style }
import ./monitor { Monitor }
import ./palette { block, caution, danger, good, muted, water }
import ./pit { Pit }
import ./units { Level }

const left_margin = 2
const right_margin = 6
const pump_spacing = 3
const rotor: List<Text> = ["◐", "◓", "◑", "◒"]
const ripple: List<Int> = [0, 0, 1, 1, 0, 0, -1, -1]

// Bands are the pit's rows, counted from the floor up. `reaches` has how many columns each has on
// either side of `middle`, and `surface` is the water's height in eighths of a band.
data Scene {
  middle: Int,
  max_reach: Int,
  reaches: List<Int>,
  depth: Level,
  surface: Int,
  beat: Int,
}

fn Scene.bands(self) -> Int { @reaches.size }

fn Scene.row(self, band: Int) -> Int { @bands() - band }

fn Scene.band_of(self, level: Level) -> Int { min(level * @bands() / @depth, @bands() - 1) }

fn Scene.is_under_water(self, band: Int) -> Bool { @surface >= band * 8 + 4 }

// `beat` counts up to move the picture along.
pub fn draw(edit frame: Frame, monitor: Monitor, beat: Int) {
  max_reach = (frame.columns - left_margin - right_margin - 3) / 2
  bands = frame.rows - 3
  if max_reach < 2 or bands < 3 { return }

  shape = monitor.station.pit
  shown_pumps = min(monitor.judge.ratings.size, max_reach / pump_spacing + 1)
  scene = Scene {
    middle: left_margin + 1 + max_reach,
    max_reach,
    reaches: reaches_of(shape, bands, shown_pumps * pump_spacing / 2, max_reach),
    depth: shape.depth(),
    surface: ((monitor.last?.level else 0) * bands * 8).ceil_div(shape.depth()),
    beat,
  }

  draw_pit(edit frame, scene)
  draw_mark(edit frame, scene, monitor.station.high_level, "high", caution)
  draw_mark(edit frame, scene, monitor.station.overflow, "spill", danger)
  if monitor.is_spilling() { draw_spill(edit frame, scene, monitor.station.overflow) }
  draw_inlet(edit frame, scene, monitor)
  draw_pumps(edit frame, scene, monitor, shown_pumps)
}

// No band is drawn narrower than the pumps need.
fn reaches_of(shape: Pit, bands: Int, min_reach: Int, max_reach: Int) -> List<Int> {
  areas = List.filled_by(bands, band => shape.layers[(2 * band + 1) * shape.depth() / (2 * bands)])
  widest = max(areas.max() else panic("there are bands"), 1)
  areas.map(area => {
    (F64(max_reach) * (F64(area) / F64(widest)).sqrt()).round().to_int_clamped(min_reach, max_reach)
  })
}

fn draw_pit(edit frame: Frame, scene: Scene) {
  ground = "▒".repeat(2 * scene.max_reach + 3)
  for row in 1..=scene.bands() + 1 { frame.put(left_margin, row, ground, muted) }
  for band, reach in scene.reaches {
    for column in scene.middle - reach..=scene.middle + reach {
      wave = if scene.surface == 0 { 0 } else { ripple[(column + scene.beat / 2) % ripple.size] }
      frame.put(column, scene.row(band), block(scene.surface + wave - band * 8), water)
    }
  }
}

fn draw_mark(edit frame: Frame, scene: Scene, level: Level, name: Str, style: Style) {
  band = scene.band_of(level)
  reach = scene.reaches[band]
  if scene.surface < band * 8 {
    frame.put(scene.middle - reach, scene.row(band), "╌".repeat(2 * reach + 1), style)
  }

  frame.put(
    scene.middle + scene.max_reach + 2,
    scene.row(band),
    " {name}".pad_end(right_margin),
    style,
  )
}

fn draw_spill(edit frame: Frame, scene: Scene, overflow: Level) {
  for band in 0..=scene.band_of(overflow) {
    splash = if (band + scene.beat) % 2 == 0 { "▌" } else { "▖" }
    frame.put(scene.middle + scene.max_reach + 2, scene.row(band), splash, water)
  }
}

// The stream is thicker in a storm, and falls until it meets the water or the wall.
fn draw_inlet(edit frame: Frame, scene: Scene, monitor: Monitor) {
  top = scene.bands() * 3 / 4
  column = scene.middle - scene.reaches[top / 2]
  is_flowing = monitor.gauge.inflow is some(estimate) and estimate.flow > 0
  for at in 0..column {
    is_arrow = is_flowing and (at - scene.beat).floor_mod(3) == 0
    style = if is_arrow { water } else { muted }
    frame.put(at, scene.row(top), if is_arrow { "▸" } else { "═" }, style)
  }

  if not is_flowing { return }
  drops = if monitor.is_storm() { ["┃", "╏"] } else { ["╎", "╵"] }
  for band in reverse 0..top + 1 {
    if scene.is_under_water(band) or column < scene.middle - scene.reaches[band] { break }
    frame.put(column, scene.row(band), drops[(band + scene.beat) % 2], water)
  }
}

fn draw_pumps(edit frame: Frame, scene: Scene, monitor: Monitor, count: Size) {
  first = scene.middle - (count - 1) * pump_spacing / 2
  is_pumping = monitor.last is some(last) and not last.running.is_empty()
  for column in first..frame.columns {
    is_arrow = is_pumping and (column - scene.beat).floor_mod(3) == 0
    frame.put(column, 0, if is_arrow { "▸" } else { "═" }, if is_arrow { good } else { muted })
  }

  for pump in 0..count {
    column = first + pump * pump_spacing
    frame.put(column, 0, if pump == 0 { "╔" } else { "╦" }, muted)
    for band in 0..scene.bands() {
      (mark, style) = riser_cell(monitor, pump, band, scene.beat)
      background = if scene.is_under_water(band) { water.color } else { :usual }
      frame.put(column, scene.row(band), mark, Style { ..style, background })
    }

    name = monitor.station.pumps[pump].name
    label = if tui.display_width(name) < pump_spacing { name } else { "{pump + 1}" }
    frame.put(
      column,
      scene.bands() + 2,
      label,
      if monitor.judge.is_flagged(pump) { caution } else { muted },
    )
  }
}

// The pump itself is in the lowest band, and its pipe is in the others.
fn riser_cell(monitor: Monitor, pump: Size, band: Int, beat: Int) -> (Str, Style) {
  lit = Style { bold: true }
  if monitor.is_on(pump) {
    if band == 0 { return (rotor[beat % rotor.size], lit) }
    return (if (band - beat).floor_mod(3) == 0 { "▲" } else { "║" }, lit)
  }

  if band == 0 { return ("○", Style {}) }
  is_draining = monitor.judge.valves.runbacks.has(pump) and monitor.gauge.has_just_stopped(pump)
  if is_draining and (band + beat) % 2 == 0 { ("▼", caution) } else { ("║", muted) }
}
