// The winter's buttons rest for a moment, since they may come up under a finger that's still
// tapping Wait.

pub action begin() {
  restart if running

  await sleep(2s)
}

pub live is_on = begin.running
