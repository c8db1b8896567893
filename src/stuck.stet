// Counts running requests by the service that each is held up at.
import ./hold_up { HoldUp }
import ./wire { CallId }

pub data Pileup { oldest: CallId, slots: Size, in_queue: Size = 0, at_work: Size = 0 }

pub fn Pileup.count(self) -> Int { @in_queue + @at_work }

pub type Pileups { by_service: Map<Text, Pileup> = Map() }

pub fn Pileups.new() -> Pileups { Pileups {} }

pub fn Pileups.service_count(self) -> Size { @by_service.size }

// Requests have to be added oldest first.
pub fn Pileups.add(edit self, request: CallId, now: HoldUp, slots: Size) {
  edit pileup = @by_service.get_or_insert(now.service, Pileup { oldest: request, slots })
  match now.phase {
    :queue => pileup.in_queue += 1
    :work => pileup.at_work += 1
  }
}

// The services with the most requests come first, and ties go by name.
pub fn Pileups.ranking(self) -> List<(Text, Pileup)> {
  @by_service
    .map((service, pileup) => (service, pileup))
    .sorted_by(((service, pileup)) => (-pileup.count(), service[..]))
}
