// Picking people without a pointer.
import ./party { ids_of, leader_if_joined }
import ./walker { Walker }

// Steps through the waiting parties, along the north curb and then the south one.
pub fn next_waiting(walkers: [Walker], current: Int?, step: Int) -> Int? {
  var waiting = ids_of(walkers).filter(id => walkers[id].is_waiting_to_lead())
  waiting.sort_by(id => (Int(walkers[id].home), walkers[id].position().x.ordered_bits()))
  at = waiting.find_where(id => current == id) else return waiting.first()
  waiting[(at + step).floor_mod(waiting.size)]
}

// Finds the nearest walker whose party this one could join.
pub fn nearest_host(walkers: [Walker], guest: Int) -> Int? {
  here = walkers[guest].position()
  hosts = ids_of(walkers).filter(host => can_join(walkers, guest, host))
  hosts.min_by(host => walkers[host].position().distance_to(here).ordered_bits())
}

fn can_join(walkers: [Walker], guest: Int, host: Int) -> Bool {
  _ = leader_if_joined(walkers, guest, host) catch _ { return false }
  true
}
