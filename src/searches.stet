// Runs a long search on another thread, so that other sessions are still answered.
import cores
import tasks
import ./refusal { Refusal }

const timeout = 30s

pub fn run<T: Copy + Owned>(search: pure fn() -> T fails Refusal) -> T {
  tasks.limit_waits(timeout, () => cores.compute(search)) else fail Refusal.busy
}
