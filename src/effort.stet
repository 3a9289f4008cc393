// A limit on how much searching one request may do. It counts steps and not time, so that the same
// question always gets the same answer.

// The steps that each kind of search may take. Tests lower them, so that small searches give up.
// A search for what a hold's parts make up, for its job or for a move, gets `own_routes` and `mix`
// afresh.
pub data Limits {
  own_routes: Size = 200_000,    // for the routes from the part that's asked for or held
  mix: Size = 200_000,           // for the mix that spares the earliest jobs, or makes up a hold
  job_routes: Size = 2_000_000,  // for the routes of all the jobs together
  plan: Size = 500_000,          // for each sharing out among the jobs
}

pub type Effort {
  pub readonly steps_left: Size,
  pub readonly was_cut_short: Bool = false,  // whether a search has left anything out
}

// Whether any search has given up during this call. `cut_short` is the only way to.
pub spec fn a_search_gave_up() -> Bool { Effort.cut_short called }

// Whether it's cut short just if it was already, or a search has given up during this call.
pub spec fn Effort.has_kept_track(self, earlier: Effort) -> Bool {
  @was_cut_short == (earlier.was_cut_short or a_search_gave_up())
}

// Steps never come back, and a search that gave up is never forgotten.
pub spec fn Effort.comes_after(self, earlier: Effort) -> Bool {
  @steps_left <= earlier.steps_left and (@was_cut_short or not earlier.was_cut_short)
}

pub fn Effort.new(steps: Size) -> Effort { Effort { steps_left: steps } }

// Returns false if there aren't that many steps left, and the search then has to stop.
pub fn Effort.spend(edit self, steps: Size) -> Bool {
  claim result == (steps <= old @steps_left)
  claim @was_cut_short == (old @was_cut_short or not result)

  if steps > @steps_left {
    @cut_short()
    return false
  }

  @steps_left -= steps
  true
}

pub fn Effort.cut_short(edit self) { @was_cut_short = true }
