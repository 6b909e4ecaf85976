// Which screen is showing.
pub table Screen | title: Str {
  bench          | "Bench"
  records        | "Run records"
  protocols      | "Protocols"
}

pub var screen = Screen.bench
pub var record_id: Int? = none

pub fn show(screen: Screen) {
  @screen = screen
  @record_id = none
}

pub fn show_record(id: Int) {
  @screen = :records
  @record_id = id
  Window.scroll("html", 0, 0)
}
