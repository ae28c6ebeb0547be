// Runs a search in a worker, or on the page itself if the worker's script doesn't come.
import worker

// The page has to go on within five seconds, and a hidden tab's timer can be a second late.
const patience = 4s

// The last request for the script failed, or is overdue. Nobody waits for it until it has come.
var is_script_missing = false

pub fn run<R: Owned + Copy>(search: pure fn() -> R uses nothing) -> R {
  // A stopped search takes its worker with it, so any search may need the script again.
  wake_worker()
  await until @is_script_missing or not wake_worker.running
  if not @is_script_missing { return await worker.run(search) else search() }

  // This search will hold up the page, so that's first given time to show what it's doing.
  await sleep(50ms)
  search()
}

// A job that takes no time tells a stalled request from a slow search. It outlasts whoever asked,
// so asking again doesn't begin the wait again.
action wake_worker() {
  skip if running

  @is_script_missing = await worker.run(() => true) is none
}

task give_up_waiting {
  run while wake_worker.running

  await sleep(patience)
  @is_script_missing = true
}
