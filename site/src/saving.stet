// Batches and protocols are saved apart, but share the browser's room.
import ./library
import ./state

// Saves whatever there was no room for, unless another tab has saved its own meanwhile. Every entry
// and every deletion ends with this.
pub fn catch_up() {
  state.save_again()
  library.save_again()
}
