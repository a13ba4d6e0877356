// The library, as other projects see it. README.md describes it.
//
// Each call claims to give the same answer as the one in src/, where the rules are proved.
pub module

import ./src/checking
import ./src/choosing
import ./src/conflicts
import ./src/fitting
import ./src/layout as layouts
import ./src/plan as plans
import ./src/proposing
import ./src/reading
import ./src/reversing
import ./src/sharing

pub type Layout = layouts.Layout
pub type Piece = layouts.Piece
pub type PieceId = layouts.PieceId
pub type Kind = layouts.Kind
pub type Length = layouts.Length
pub type End = layouts.End
pub type Rail = layouts.Rail
pub type Joint = layouts.Joint
pub type JointId = layouts.JointId
pub type NameTaken = layouts.NameTaken
pub type JoinError = layouts.JoinError
pub type LengthError = layouts.LengthError

pub type Plan = plans.Plan
pub type SectionId = plans.SectionId

pub type Step = reversing.Step
pub type Conflict = conflicts.Conflict
pub type Fault = checking.Fault
pub type Bridge = fitting.Bridge
pub type Incurable = proposing.Incurable
pub type TooShort = proposing.TooShort

pub type BadLine = reading.BadLine
pub type Problem = reading.Problem

pub fn read_layout(text: Str) -> Layout fails BadLine { reading.read_layout(text) }

pub fn read_plan(layout: Layout, text: Str) -> Plan fails BadLine {
  reading.read_plan(layout, text)
}

// Finds paths that lead from one rail to the other. It's empty just if nothing shorts.
pub fn find_conflicts(layout: Layout) -> List<Conflict> {
  claim never panics
  claim terminates
  claim result == conflicts.find_conflicts(layout)

  conflicts.find_conflicts(layout)
}

// Proposes sections to isolate, and their gaps. It fails with Incurable just if no plan would be
// safe, and with TooShort if it finds none that fits the layout's train.
pub fn propose(layout: Layout) -> Plan fails Incurable | TooShort {
  claim never panics
  claim terminates
  claim (fails Incurable(_)) == every plan: Plan { not plans.is_safe(layout, plan) }
  claim if layout.train is none {
    succeeds == any plan: Plan { plans.is_safe(layout, plan) }
  }

  claim succeeds == (proposing.propose(layout) succeeds)
  claim if succeeds { result == proposing.propose(layout) }

  proposing.propose(layout)
}

// The same proposal, with its sections on one switch as far as that passes the check. It fails just
// as `propose` does.
pub fn propose_shared(layout: Layout) -> Plan fails Incurable | TooShort {
  claim never panics
  claim terminates
  claim succeeds == (sharing.propose_shared(layout) succeeds)
  claim if succeeds { result == sharing.propose_shared(layout) }

  sharing.propose_shared(layout)
}

// Finds what's wrong with a plan, as it's written. It's empty just if the plan is safe, and its
// sections fit the layout's train, if it has one.
pub fn find_faults(layout: Layout, plan: Plan) -> List<Fault> {
  claim never panics
  claim terminates
  claim result == checking.find_faults(layout, plan)

  checking.find_faults(layout, plan)
}

// Makes a plan of gaps alone, for `find_faults` to check. It's safe if any with these gaps is.
pub fn choose_sections(layout: Layout, gaps: Set<JointId>) -> Plan {
  claim never panics
  claim terminates
  claim result == choosing.choose_sections(layout, gaps)

  choosing.choose_sections(layout, gaps)
}
