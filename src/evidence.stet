// Results that carry what's been proved of them. They're worked out on another core and saved in a
// later change, and a proof can only follow a fact that far if it's part of a value's type. Only
// this module can make one.
import ./conflicts
import ./job { Inputs, Stage, Turn }
import ./line_endings
import ./site { are_apart }
import ./survey_file { Rows }

// The rows of a survey file.
pub type Reading { pub readonly rows: Rows }
  claim are_apart(@rows.sites)

pub fn Reading.new(file: [u8]) -> Reading {
  claim if succeeds {
    survey_file.accounts_for(result.rows, line_endings.decode(file).lines())
  }

  Reading { rows: survey_file.read(file) }
}

// The inputs of a run that may be saved, unless its edge misses the sites that found ash.
pub type Submission {
  pub readonly inputs: Inputs,
  pub readonly sites_beyond_edge: Int,
  pub readonly edge_misses_sites: Bool,
}
  claim conflicts.are_compatible(@inputs.sites, @inputs.edge, @inputs.plan.grid)
  claim @edge_misses_sites == conflicts.misses_the_ash(@inputs.sites, @inputs.edge)

// The site on this line is a cell's center, and found ash beyond the edge.
pub data Contradiction { line: Int }

pub fn Submission.new(take inputs: Inputs) -> Submission {
  if conflicts.contradiction(inputs.sites, inputs.edge, inputs.plan.grid) is some(site) {
    fail Contradiction { line: site.line }
  }

  sites_beyond_edge = conflicts.ash_beyond_edge(inputs.sites, inputs.edge).size
  with_ash = inputs.sites.count(site => site.thickness > 0.0)
  Submission {
    inputs,
    sites_beyond_edge,
    edge_misses_sites: with_ash > 0 and sites_beyond_edge == with_ash,
  }
}

// A turn, and what it was worked out from.
pub type Step {
  pub readonly inputs: Frozen<Inputs>,
  pub readonly from: Stage,
  pub readonly turn: Turn,
}
  claim @turn == Turn { next: :failed(:crashed) }
    or job.is_a_step(@turn, @from, @inputs.sites.size, @inputs.plan)
  claim job.counts_its_cells(@turn, @from, @inputs.plan)
  claim if @turn.block is some(block) and @inputs.can_be_mapped() {
    job.is_a_valid_block(block.cells, block.first, @inputs.plan, @inputs.sites, @inputs.edge)
  }

pub fn Step.new(inputs: Frozen<Inputs>, from: Stage) -> Step {
  Step { inputs, from, turn: job.take_turn(inputs.plan, from, inputs.sites, inputs.edge) }
}

pub fn Step.crashed(inputs: Frozen<Inputs>, from: Stage) -> Step {
  Step { inputs, from, turn: Turn { next: :failed(:crashed) } }
}
