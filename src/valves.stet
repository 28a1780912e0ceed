// Flags the pumps whose check valves let water run back, and clears them after clean stops.
import ./cycle { Rate, Spells }
import ./journal { Event }
import ./rating { Rating, pumped_by }
import ./reading { Running }
import ./rising_main { Share }
import ./runback
import ./station { Station }
import ./trend { unless_echo }
import ./units { Flow, Volume }

pub type Valves {
  // The pumps that are flagged for runback, and how many clean stops each has had since.
  pub readonly runbacks: Map<Size, Int> = Map(),
  // Runback is a rise that the inflow doesn't explain, and the inflow rests on what the pumps move.
  // A damaged line costs its cycle a place in the pump's rating, but mustn't raise or clear a flag.
  // So runback goes by these, which take in the outputs of damaged cycles too.
  ratings_despite_damage: List<Rating>,
}

pub fn Valves.new(take ratings: List<Rating>) -> Valves {
  Valves { ratings_despite_damage: ratings }
}

// A pump ran alone and moved this much, whether or not a line in its cycle was damaged.
pub fn Valves.note_output(edit self, pump: Size, output: Flow) {
  @ratings_despite_damage[pump].add(output)
}

// Judges the stop that began the current spell, if that's a filling.
pub fn Valves.check_stop(edit self, spells: Spells, station: Station) -> Event? {
  claim @clears_only_by_a_stop(old self, spells)

  (some(run), some(filling)) = (spells.previous, spells.current) else return none
  (some(inflow_before), some(last_rate)) = (spells.inflow_before, spells.last_rate) else return none
  if not filling.is_filling() { return none }

  stop = unless_echo(run.last, filling.first, try filling.second)
  inflow_at_stop = @least_inflow(last_rate, station.shares)
  match runback.judge(filling, stop, inflow_before, inflow_at_stop, station.pit) {
    :ran_back(volume) => return @blame(spells.last_running(), volume)
    // A pump that stopped a little sooner may have let water back unseen, so it gets no credit.
    :held => @count_clean_stop(run.running, runback.stops_to_clear(stop.time - run.last.time))
    :unclear => {}
  }

  none
}

// Enough runback starts a pump again before the filling has a rate for `check_stop` to go by.
pub fn Valves.check_restart(edit self, spells: Spells, station: Station) -> Event? {
  claim @clears_only_by_a_stop(old self, spells)

  (some(run), some(filling)) = (spells.earlier, spells.previous) else return none
  restart = try spells.current
  if not filling.is_filling() or filling.opening_rise() is not none { return none }

  (rise_before, rise_after) = (try run.recent_rise(), try restart.opening_rise())
  before = rise_before + pumped_by(run.running, @ratings_despite_damage, station.shares)
  after = rise_after + pumped_by(restart.running, @ratings_despite_damage, station.shares)
  stop = unless_echo(run.last, filling.first, filling.second else restart.first)
  start = unless_echo(filling.last, restart.first, restart.second else panic("it has a rate"))
  volume = try runback.before_restart(stop, start, max(max(before, after), 0), station)
  @blame(run.running, volume)
}

// The least that the inflow can have been. A pump that hasn't been rated may have moved nothing.
fn Valves.least_inflow(self, rate: Rate, shares: [Share]) -> Flow {
  rated = rate.running.filter(pump => @ratings_despite_damage[pump].is_measured())
  total = rated.sum(pump => @ratings_despite_damage[pump].flow())
  rate.rise + rising_main.flow(shares, rate.running.size, total)
}

fn Valves.blame(edit self, pumps: Running, volume: Volume) -> Event {
  // If several pumps stopped together, the level can't say whose valve it was.
  if pumps is [pump] { @runbacks[pump] = 0 }
  :ran_back(pumps, volume)
}

fn Valves.count_clean_stop(edit self, pumps: Running, needed: Int) {
  claim every pump: Size {
    if not pumps.has(pump) { @runbacks.get(pump) == (old @runbacks).get(pump) }
  }

  for pump in pumps {
    if edit @runbacks.get(pump) is some(clean_stops) { clean_stops += 1 }
  }

  @runbacks.retain((pump, clean_stops) => not pumps.has(pump) or clean_stops < needed)
}

// A pump's runback flag is cleared, or comes closer to that, only by a stop that it ran right up
// to.
pub spec fn Valves.clears_only_by_a_stop(self, before: Valves, spells: Spells) -> Bool {
  every pump: Size {
    if before.runbacks.get(pump) is some(clean_stops)
        and not (@runbacks.get(pump) is some(now) and now <= max(clean_stops, 0)) {
      spells.previous is some(run)
        and run.running.has(pump)
        and spells.current is some(filling)
        and filling.running.is_empty()
    }
  }
}
