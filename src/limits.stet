// Says how far the search for a phrase's placements has to look.
import ./costs { Cost }
import ./letters { Letter }
import ./outline { Run }

// The search drops any way of placing a run that ends it later than `latest_end`, or that has cost
// more than `max_cost` by then.
pub data Limit { latest_end: Size, max_cost: Cost? = none }

// Whether there's a limit for each run, within the reading.
pub spec fn are_limits(limits: [Limit], runs: [Run], heard: [Letter]) -> Bool {
  limits.size == runs.size and every limit in limits { limit.latest_end <= heard.size }
}
