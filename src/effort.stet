// A limit on how much searching one request may do. It counts steps and not time, so that the same
// question always gets the same answer.

// The steps that each kind of search may take. Tests lower them, so that small searches give up.
pub data Limits {
  own_routes: Size = 200_000,    // for the routes from the part that's asked for
  mix: Size = 200_000,           // for the mix that costs the jobs least
  job_routes: Size = 2_000_000,  // for the routes of all the jobs together
  plan: Size = 500_000,          // for each sharing out among the jobs
}

pub type Effort {
  pub readonly steps_left: Size,
  pub readonly was_cut_short: Bool = false,  // whether a search has left anything out
}

pub fn Effort.new(steps: Size) -> Effort { Effort { steps_left: steps } }

// Returns false if there aren't that many steps left, and the search then has to stop.
pub fn Effort.spend(edit self, steps: Size) -> Bool {
  if steps > @steps_left {
    @cut_short()
    return false
  }

  @steps_left -= steps
  true
}

pub fn Effort.cut_short(edit self) { @was_cut_short = true }
