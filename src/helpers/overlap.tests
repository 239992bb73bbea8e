// Calls that arrive at about the same time.
import sim
import tasks

// How late each of three callers starts. A scene is too long to be run in many orders, but a test
// that takes these gets another order with each of its inputs.
pub type Lags = [Lag; 3]
pub type Lag = u8 where it < 8

// Makes the calls at about the same time, and returns their results.
pub fn at_once<T: Owned, E>(
  callers: Int,
  lags: Lags,
  call: concurrent fn(Int) -> T fails E,
) -> List<T> fails E {
  simulate(only: [], () => {
    tasks.map_index(callers, i => {
      sim.sleep(1ms * Int(lags[i]))
      call(i)
    })
  })
}
