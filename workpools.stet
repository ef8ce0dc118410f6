// A kernel work queue, with simulated workers and a simulated clock.

pub module
