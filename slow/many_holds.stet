// test/run.stet, with 2,000 holds.
import ../test/run { check_large_mine }

fn main() { check_large_mine(hold_count: 2000) }
