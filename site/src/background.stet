// Long searches run in a worker, so that the clubs keep flying and the controls answer.
import worker

// If the worker's script can't be loaded, as when the network has gone, a pause beats no answer.
pub fn run<R: Owned + Copy>(search: pure fn() -> R uses nothing) -> R {
  await worker.run(search) else search()
}
