// A lead-in is the time just before a trial starts, on which the lab zeroes its sensors.
import ./clocks { Edge }
import ./units { Time }

pub type LeadInLength = Duration where it > 0s, "must be more than 0"

// The game times from `from` up to the trial's start, but not the start itself.
pub data LeadIn { from: Edge, start: Time }

pub fn LeadIn.new(start: Time, length: LeadInLength) -> LeadIn {
  LeadIn { from: start - length.micros(), start }
}

pub fn LeadIn.includes(self, time: Int) -> Bool { @from <= time < @start }
