pub table Screen | label: Str {
  lineup         | "Lineup"
  orders         | "Orders"
  catalog        | "Catalog"
  compare        | "Compare"
  inputs         | "Your data"
}

pub var current = Screen.lineup

pub fn show(screen: Screen) {
  @current = screen
  Window.scroll("html", 0, 0)
}
