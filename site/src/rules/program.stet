// The apprenticeship program's requirements. The program is invented.

// The kinds of work.
pub table Kind | label: Str {
  conduit      | "Conduit and raceway"
  wiring       | "Wire and cable"
  lighting     | "Lighting and devices"
  panels       | "Panels and gear"
  controls     | "Motors and controls"
  alarm        | "Fire alarm"
  other        | "Other site work"
}

// Something that a step sets a minimum for.
pub type Goal = kind(Kind) | total

pub const goals: List<Goal> = Kind.all.map(kind => Goal.kind(kind)) + [Goal.total]

pub fn Goal.label(self) -> Text {
  match self {
    :kind(kind) => kind.label
    :total => "All work"
  }
}

// A pay step that can be applied for, and its share of a journey-level wage.
pub table Step | number: Int | percent: Int {
  second       | 2           | 50
  third        | 3           | 55
  fourth       | 4           | 65
  fifth        | 5           | 75
}

pub fn Step.next(self) -> Step? { Step.all.get(Int(self) + 1) }

// The hours that have to be worked since the last raise. The total is more than the kinds add up
// to, and the rest can be of any kind.
pub fn Step.required(self, goal: Goal) -> Int { minimums(goal)[Int(self)] * 100 }

// These are whole hours, for steps 2 to 5.
table minimums(goal: Goal) -> [Int; 4] {
  :kind(:conduit)  => [280, 220, 160, 120]
  :kind(:wiring)   => [240, 180, 140, 120]
  :kind(:lighting) => [160, 140, 120, 80]
  :kind(:panels)   => [40, 100, 160, 200]
  :kind(:controls) => [0, 80, 140, 200]
  :kind(:alarm)    => [0, 60, 80, 100]
  :kind(:other)    => [0, 0, 0, 0]
  :total           => [900, 900, 950, 950]
}

expect Step.third.required(:kind(:controls)) == 80_00
expect Step.fifth.required(:total) == 950_00

// These are written out again, step by step, since a slip in one would decide a raise.
test "each step asks for its own hours" {
  expect Step.all.map(step => goals.map(goal => step.required(goal) / 100)) == [
    [280, 240, 160, 40, 0, 0, 0, 900],
    [220, 180, 140, 100, 80, 60, 0, 900],
    [160, 140, 120, 160, 140, 80, 0, 950],
    [120, 120, 80, 200, 200, 100, 0, 950],
  ]
}

test "every step leaves room for work of any kind" (step: Step) {
  expect Kind.all.sum(kind => step.required(:kind(kind))) < step.required(:total)
}
