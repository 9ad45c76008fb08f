part of simulation

// Whether the message is true, and left no later than `time`.
spec fn was_sent_by(message: Message, scenario: Scenario, time: Duration) -> Bool {
  message.is_true_of(world_of(scenario.machines))
    and was_read_by(scenario.machines, message.sent, time)
}

spec fn Event.can_happen(self, scenario: Scenario, time: Duration) -> Bool {
  match self {
    :mark(index) => scenario.markers.get(index) is some(marker) and marker.time == time
    :arrival(_, message) => was_sent_by(message, scenario, time)
    :restart(_) | :ping(_) => true
  }
}

// Whether nothing has changed but the network and what's still to come.
spec fn Simulation.has_only_scheduled(self, earlier: Simulation) -> Bool {
  identical(@scenario, earlier.scenario)
    and identical(@nodes, earlier.nodes)
    and identical(@placed, earlier.placed)
    and @now == earlier.now
}
