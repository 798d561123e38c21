// The ways to look for services' processes. Each pid file is a look of its own, which goes on while
// its service runs. One scan of all the processes serves the other services that are missing.
import ./budget { Span }
import ./estimates { Cost }
import ./service { Round, Service }

// Looks that no deadline calls for may use one part in this many of the allowance.
pub const look_share_divisor = 10

// In the order that they're tried.
pub type Method = pid_file | scan

pub data Look {
  method: Method,
  services: List<Size>,  // positions in the config
  has_deadline: Bool,    // whether any of them has a deadline
  cost: Cost = Cost(),
  taken_at: Span = 0s,
  paused: Progress? = none,

  // How long the last look would still take to pay for, if it had the whole tenth to itself.
  unpaid: Duration = 0s,
}

// A look that has begun. It can only show how things stood when it began.
pub data Progress { sought: List<Size>, at: Span, round: Round, cost: Span = 0s }

pub fn looks_for(services: [Service]) -> List<Look> {
  var looks = List<Look>(), scan = Look { method: :scan, services: [], has_deadline: false }
  for index, service in services {
    has_deadline = service.period() is not none
    if service.config.pid_file is not none {
      looks.push(Look { method: :pid_file, services: [index], has_deadline })
    } else {
      scan.services.push(index)
      scan.has_deadline = scan.has_deadline or has_deadline
    }
  }

  looks.push(scan)
  looks
}

pub fn Look.expected_cost(self) -> Duration { max(@cost.estimate(), @paused?.cost else 0s) }

// A look waits until it can expect to finish, so that what it finds is current. If it has paused
// all the same, it goes on with whatever there is.
pub fn Look.room_to_start(self) -> Duration {
  if @paused is none { @cost.estimate() } else { 0s }
}

pub fn Look.has_missing(self, services: [Service]) -> Bool {
  @services.any(index => services[index].pid is none)
}

// Whether this is for the pid file of a service that's running.
pub fn Look.is_recheck(self, services: [Service]) -> Bool {
  @method is :pid_file and not @has_missing(services)
}

pub fn Look.sought(self, services: [Service]) -> List<Size> {
  @services.filter(index => services[index].is_looked_for())
}

// The last round in which this look is on time.
pub fn Look.due(self, services: [Service]) -> Round? {
  @services.filter_map(index => services[index].look_due()).min()
}

// The most rounds from one look to the next, for the services that are sought now.
pub fn Look.period(self, services: [Service]) -> Int? {
  @sought(services).filter_map(index => services[index].period()).min()
}

pub fn Look.is_needed_in(self, round: Round, services: [Service]) -> Bool {
  @services.any(index => services[index].needs_look_in(round))
}

// Whether this may be taken from the tenth, without waiting for a deadline. A required recheck
// keeps to its deadline, which leaves the tenth for finding the services that are missing.
pub fn Look.has_turn(self, services: [Service]) -> Bool {
  @unpaid == 0s and if @is_recheck(services) { not @has_deadline } else { @has_missing(services) }
}

// Whether the tenth is charged for taking this now. A recheck that's late is, so that it gets no
// more than its part when the deadlines don't fit.
pub fn Look.is_charged_in(self, round: Round, services: [Service]) -> Bool {
  not (@is_recheck(services) and @due(services) is some(due) and round <= due)
}

// Shares out the tenth equally, so a cheap look doesn't wait while an expensive one is paid for.
// What a look doesn't need goes to the rest.
pub fn repay(edit looks: [Look], elapsed: Duration) {
  var owing = List<Size>(), left = elapsed
  for index, look in looks {
    if look.unpaid > 0s { owing.push(index) }
  }

  owing.sort_by(index => looks[index].unpaid)
  for position, index in owing {
    paid = min(looks[index].unpaid, left / (owing.size - position))
    looks[index].unpaid -= paid
    left -= paid
  }
}
