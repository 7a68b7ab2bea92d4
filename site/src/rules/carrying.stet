// Which hours a raise uses, and which are left for the next one.
import ./program { Goal, Kind, Step, goals }

// The hours are in the order of the table of kinds.
pub data HoursByKind { hours: [Size; 7] = [0; 7] }

pub fn HoursByKind.each(hours_for: fn(Kind) -> Int) -> HoursByKind {
  claim every kind: Kind { result.of(kind) == hours_for(kind) }

  HoursByKind {
    hours: [
      hours_for(:conduit), hours_for(:wiring), hours_for(:lighting), hours_for(:panels),
      hours_for(:controls), hours_for(:alarm), hours_for(:other),
    ],
  }
}

pub fn HoursByKind.of(self, kind: Kind) -> Size { @hours[Int(kind)] }

pub fn HoursByKind.toward(self, goal: Goal) -> Int {
  claim result >= 0

  match goal {
    :kind(kind) => @of(kind)
    :total => Kind.all.sum(kind => @of(kind))
  }
}

pub fn used_for(step: Step, available: HoursByKind) -> HoursByKind {
  require every goal in goals { available.toward(goal) >= step.required(goal) }

  // She gives up exactly the step's total, and no hour that she doesn't have.
  claim result.toward(:total) == step.required(:total)
  claim every kind: Kind {
    step.required(:kind(kind)) <= result.of(kind) <= available.of(kind)
  }

  // A kind gives more than its minimum only once Other site work, and the kinds above it, are
  // spent.
  claim every kind: Kind {
    every spent: Kind {
      if kind != :other
          and result.of(kind) > step.required(:kind(kind))
          and (spent == :other or Int(spent) < Int(kind)) {
        result.of(spent) == available.of(spent)
      }
    }
  }

  minimum = HoursByKind.each(kind => step.required(:kind(kind)))
  spare = HoursByKind.each(kind => available.of(kind) - minimum.of(kind))
  rest = step.required(:total) - minimum.toward(:total)
  HoursByKind.each(kind => {
    ahead = Kind.all.sum(it => if turn_of(it) < turn_of(kind) { spare.of(it) } else { 0 })
    minimum.of(kind) + min(spare.of(kind), max(0, rest - ahead))
  })
}

fn turn_of(kind: Kind) -> Int {
  if kind == :other { -1 } else { Int(kind) }
}
