import router

// Draws nothing. While it's on the page, the browser asks before the tab is closed or reloaded.
pub view UnsavedWork() {
  task guard {
    await router.ask_before_leaving("Leave, and lose what hasn't been saved?")
  }
}
