// Tells a real overload from one impossible current. Neither is believed, but the voltage has to
// recover from the first, and the second mustn't keep the needle from finding the pack.

must not panic

import ./pack { ValidPack }

// What a reading's current shows, even if it's doubted. `no_load` comes first, since that's how a
// record from before this was saved reads.
pub type Flow =
  | no_load
  | load
  // A load that's beyond the pack's limit.
  | overload
  // Any other current that's beyond its limits.
  | impossible

pub fn Flow.of(pack: ValidPack, milliamps: Int) -> Flow {
  is_possible = -pack.max_charge_milliamps <= milliamps <= pack.max_discharge_milliamps
  if pack.is_load(milliamps) {
    if is_possible { :load } else { :overload }
  } else {
    if is_possible { :no_load } else { :impossible }
  }
}

// Whether the pack may just have been worked. An overload needs the reading beside it to back it
// up.
pub table was_worked(before: Flow, now: Flow) -> Bool {
  _         | :load       => true
  :no_load  | :overload   => false
  _         | :overload   => true
  :overload | :impossible => true
  _         | _           => false
}
