// The latest things that the monitor has noticed.
import ./rating { Health }
import ./reading { Running }
import ./units { Flow, Volume }

const entries_kept = 100

pub type Event =
  | rated(pump: Size, output: Flow)
  | too_brief(pump: Size)  // It ran alone, but the run or a filling was too short to have a rate.
  | unsteady(pump: Size)  // It ran alone, but the inflow changed too much.
  | too_slow(pump: Size)  // It ran alone, but it moves this pit's level too little to be measured.
  | ran_dry(pump: Size)  // It ran alone, but the pit was empty.
  | repeated(pump: Size)  // It ran alone, but in old readings, which the judge leaves out.
  | overlapped(pump: Size)  // It ran alone in new readings, but across a run that had been counted.
  | damaged(pump: Size)  // It ran alone, as far as the lines that could be read show.
  | shared_cycle
  | flagged(pump: Size, health: Health)
  | struggled(pump: Size)
  | ran_back(pumps: Running, volume: Volume)
  | storm_began
  | storm_ended
  | may_not_be_enough
  | overflowed
  | gap(Duration)

pub data Entry { time: Moment, event: Event }

// The oldest entry is first.
pub type Journal { pub readonly entries: List<Entry> = [] }

pub fn Journal.new() -> Journal { Journal {} }

pub fn Journal.add(edit self, time: Moment, event: Event) {
  @entries.push(Entry { time, event })
  if @entries.size > entries_kept { _ = @entries.remove(0) }
}
